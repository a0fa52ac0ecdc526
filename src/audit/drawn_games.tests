// Adds games to generated towns. A game at a random time would seldom be in anyone's way, so these
// are drawn around a season's sessions.
import random
import ../fixtures { plan_before_trades }
import ../rink_file { FileError }
import ../towns { Game, Town }
import ./ice_model { fits_among, game_bookings }
import ./reader { Report }

pub fn town_with_games(seed: u32) -> Town { with_drawn_games(towns.any_town(seed), seed) }

pub fn with_drawn_games(town: Town, seed: u32) -> Town {
  var rng = random.new(seed)
  with_games(town, draw_games(Report(town, plan_before_trades(town.rink())), 0, edit rng))
}

// Draws games that are on top of the season's sessions, or close to them.
pub fn draw_games(report: Report, from: Int, edit rng: random.Rng) -> List<Game> {
  sessions = report.sessions().filter(session => session.day >= from)
  var games = List<Game>()
  for _ in 0..rng.below(12) {
    near = rng.choice(sessions) else break
    club = if rng.chance(0.3) { near.club } else { rng.below(4) }
    before = near.start - report.town.clubs[club].minutes()
    start = [near.start, near.start, near.end, before][rng.below(4)]
      + if rng.chance(0.3) { rng.between(-25, 25) } else { 0 }
    games.push(Game { day: u8(near.day), start: towns.Start.of(start) else continue, club })
  }

  games
}

// Enters these games one at a time, as the town's only ones. Each that can't be held has to be
// refused with a game's line, and is taken out again.
pub fn with_games(original: Town, games: [Game]) -> Town {
  var town = Town { ..original, games: [] }
  for game in games {
    town.games.push(game)
    if can_hold_games(town) { continue }
    file = town.file()
    expect rink_file.parse(file) fails FileError { line: some(_), .. }
    _ = rink_file.parse(file) catch e {
      expect file.lines()[(e.line else 1) - 1].starts_with("game")
    }

    _ = town.games.pop()
  }

  town
}

fn can_hold_games(town: Town) -> Bool {
  games = game_bookings(town).sorted_by(game => game.start)
  for i, game in games {
    can_hold = game.day < town.day_count()
      and town.starts(game.club, town.weekday(game.day)).has(game.start)
      and fits_among(town, games[..i], game)
      and games.count(each => each.club == game.club) * (game.end - game.start)
        <= town.entitlement(game.club)
    if not can_hold { return false }
  }

  true
}
