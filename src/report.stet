// The text that the command prints.
import ./day { Day, Session, Slot }
import ./hours { weekday_names }
import ./notation { date_text, span_text }
import ./rink { Rink }
import ./week { Week }

pub fn week_text(rink: Rink, week: Week) -> Text {
  var text = "REPEATING WEEK\n"
  for weekday, slots in week.days { text += "{weekday_names[weekday]}\n{day_text(rink, slots)}" }

  text
}

fn day_text(rink: Rink, slots: [Slot]) -> Text {
  var entries = List<(Int, Int, Text)>()
  for slot in slots {
    if slot.is_resurfaced {
      entries.push((slot.start - rink.resurfacing, slot.start, "~ resurfacing"))
    }

    for session in slot.sessions {
      entries.push((slot.start, slot.start + session.minutes, session_text(rink, slot, session)))
    }
  }

  if entries.is_empty() { return "  no sessions\n" }
  entries.sorted().map(((start, end, what)) => "  {span_text(start, end)}  {what}\n").join("")
}

fn session_text(rink: Rink, slot: Slot, session: Session) -> Text {
  var text = rink.groups[session.group].name
  if slot.sessions.size > 1 { text += " (half ice)" }
  text
}
