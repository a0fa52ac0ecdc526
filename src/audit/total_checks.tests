// Works out every figure in the report's hours and shares again, from its dates.
import ../towns { Town }
import ./reader { Report }

pub fn check_hours(report: Report) {
  lines = report.dates.flat_map(printed => printed.lines)
  var notes = List<Text>()
  for id in 0..4 {
    (entitled, allotted) = (report.town.entitlement(id), report.skated(id, towns.any_time))
    shared = lines
      .filter(line => line.club == id and line.is_half_ice())
      .sum(line => line.end - line.start)
    expect allotted <= entitled
    expect report.hours.lines()[id + 2].words().list().join(" ")
      == "G{id} " + [entitled, allotted, entitled - allotted, shared].map(amount).join(" ")
    if allotted < entitled {
      notes.push("G{id}: {why_short(report.town, id, entitled - allotted)}.")
    }
  }

  // Two groups that share the ice would need only one resurfacing.
  starts = report.dates.sum(printed => Set.of(printed.sessions().map(line => line.start)).size)
  spent = lines.count(line => line.club is none) * report.town.pause()
  saved = starts * report.town.pause() - spent
  notes.push("Resurfacing takes {amount(spent)}, and compatible groups save {amount(saved)}.")
  expect report.hours.lines()[6..].join("\n") == notes.join("\n")
}

fn why_short(town: Town, id: Int, shortfall: Int) -> Text {
  if shortfall < town.clubs[id].minutes() { return "the shortfall is less than one session" }
  for weekday in 0..7 {
    if not town.starts(id, weekday).is_empty() {
      return "no more free ice fits its sessions and its hours"
    }
  }

  "no open hours are long enough for its session, at a time when it may skate"
}

pub fn check_shares(report: Report) {
  var rows = List.filled_by(4, id => "G{id}")
  for windows in [towns.any_time, towns.prime, towns.dawn] {
    skated = List.filled_by(4, id => report.skated(id, windows))
    for id, own in skated {
      percent = (F64(100 * own) / F64(skated.sum())).round()
      rows[id] += if skated.sum() == 0 { " 0:00 -" } else { " {amount(own)} {percent}%" }
    }
  }

  for id, club in report.town.clubs {
    expect report.shares.lines()[id + 2].words().list().join(" ")
      == "{rows[id]} {amount(report.skated(id, club.preferred()))}"
  }
}

fn amount(minutes: Int) -> Text { "{minutes / 60}:{(minutes % 60).zero_pad(2)}" }
