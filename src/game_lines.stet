// Refuses any game that couldn't be held, even if every other session made way for it.
part of rink_file

fn add_games(edit rink: Rink, id: GroupId, draft: GroupDraft) {
  var minutes = 0
  for line, (date, start) in draft.games_by_line {
    at = season.index_of(rink, date)
      else fail FileError { line, message: "this game is outside the season" }
    game = Occurrence { at, start, group: id }
    if obstacle(rink, game) is some(message) { fail FileError { line, message } }
    if rink.games.get(game) is some(other) { fail clash(line, other, overlaps: true) }

    minutes += draft.session
    if minutes > rink.groups[id].entitlement {
      fail FileError { line, message: "this game takes {draft.name} past its entitlement" }
    }

    rink.games[game] = line
  }
}

// Says why the game can't be held on an empty rink, if it can't.
fn obstacle(rink: Rink, game: Occurrence) -> Text? {
  (day, group) = (day_at(rink, game.at), rink.groups[game.group])
  (start, end) = (game.start, game.start + group.session)
  if not rink.open.covers(day.weekday, start, end) { return "this game is outside the open hours" }
  if is_closed(rink, day, start, end) { return "the rink is closed during this game" }
  if not group.available.covers(day.weekday, start, end) {
    return "this game is outside the hours when {group.name} is available"
  }

  if not may_skate(rink, day, group, start) {
    return "this game is outside the hours allowed for the children in {group.name}"
  }

  if start < rink.resurfacing or is_closed(rink, day, start - rink.resurfacing, start) {
    return "there's no time to resurface before this game"
  }

  none
}

// This goes in order of time, since a very short game can let the next do without resurfacing.
fn check_games_together(rink: Rink) {
  games = rink.games.keys().sorted_by(game => (game.at, game.start))
  var trial = Season(rink)
  for i, game in games {
    if trial.book(game, :game) { continue }
    earlier = games[i - 1]  // Each game fits by itself, so this isn't its date's first.
    overlaps = game.start < earlier.start + rink.groups[earlier.group].session
    fail clash(rink.games[game], rink.games[earlier], overlaps)
  }
}

// Blames the later of two games' lines.
fn clash(line: Int, other: Int, overlaps: Bool) -> FileError {
  what = if overlaps {
    "this game overlaps"
  } else {
    "there's no time to resurface between this game and"
  }

  FileError { line: max(line, other), message: "{what} the game at line {min(line, other)}" }
}
