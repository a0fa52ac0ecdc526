// Nothing is taken from the sections after the cancellations. They only have to be whole, and to
// name the file's groups.
part of report_file

// Returns the groups that have a row.
fn Reader.read_hours(edit self, sessions: [Occurrence]) -> List<GroupId> {
  @read_title(:hours)
  @read_columns(report.hours_columns)
  var ids = List<GroupId>()
  while cells_of(@peek()).size > 1 { ids.push(@read_figures(report.hours_columns)) }

  var note = @next()
  if sessions.first_where(session => not ids.has(session.group)) is some(unlisted) {
    fail @expected("a row for {@rink.groups[unlisted.group].name}", note)
  }

  // Any reasons for shortfalls come before the last line, whose last colon is in an amount.
  while note.cut_last(':') is (name, some(reason)) and reason.starts_with(" ") {
    _ = @group_named(name, @line)
    note = @next()
  }

  if not note.starts_with("Resurfacing takes ") { fail @expected("the resurfacing time", note) }
  ids
}

fn Reader.read_shares(edit self, ids: [GroupId]) {
  @read_title(:shares)
  @read_columns(report.shares_columns)
  for id in ids {
    if @read_figures(report.shares_columns) != id {
      fail @error("expected a row for {@rink.groups[id].name}")
    }
  }
}

fn Reader.read_columns(edit self, columns: [Text]) {
  text = @next()
  if cells_of(text) != columns { fail @expected("the table's headings", text) }
}

// Reads a row of a table, and returns its group.
fn Reader.read_figures(edit self, columns: [Text]) -> GroupId {
  text = @next()
  cells = cells_of(text)
  if cells.size != columns.size or not is_amount(cells[cells.size - 1]) {
    fail @expected("a group's whole row", text)
  }

  @group_named(cells[0], @line)
}

fn is_amount(text: Str) -> Bool { text.cut(':') is (_, some(minutes)) and minutes.size == 2 }

fn Reader.read_end(edit self) {
  while @line < @lines.size {
    text = @next()
    if text == Section.changes.title {
      @read_changes()
    } else if not text.is_empty() {
      fail @expected("the end of the report", text)
    }
  }
}

fn Reader.read_changes(edit self) {
  var name = @next()
  if name == "none" and @peek().is_empty() { return }
  loop {
    _ = @group_named(name, @line)
    text = @next()
    ["lost" | "gained", when] = cells_of(text) else fail @expected("a lost or gained session", text)
    _ = @time_in(when)
    if @peek().is_empty() { return }
    if not @peek().starts_with(" ") { name = @next() }
  }
}
