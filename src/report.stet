// Collects what the analyst has to be told.

// After an error, something is missing from the table. After a warning, nothing is.
pub type Severity = error | warning

// It has no line if it's about a whole file.
pub data Note { file: Text, line: Int?, severity: Severity, message: Text }

// A note that's given many times is kept once, with the number of readings that it's about. An
// error's readings were left out, and a warning's gave way to others that stand for them.
pub type Report { readings: Map<Note, Size> }

pub spec fn Report.count(self, severity: Severity) -> Int {
  opaque

  claim result >= 0

  @readings.entry_list().sum(entry => if entry.key.severity == severity { entry.value } else { 0 })
}

pub spec fn Report.total(self) -> Int { @count(:error) + @count(:warning) }

pub spec fn Report.has_error_note(self) -> Bool {
  opaque

  any note, _ in @readings { note.severity == :error }
}

// It still has any error that `before` had, and has left out just so many more readings.
pub spec fn Report.follows(self, before: Report, left_out: Int) -> Bool {
  @count(:error) == before.count(:error) + left_out
    and @count(:warning) == before.count(:warning)
    and (@has_error_note() or not before.has_error_note())
}

// It has the errors that `before` had, and has passed over just so many more readings.
pub spec fn Report.passes_over(self, before: Report, readings: Int) -> Bool {
  @count(:warning) == before.count(:warning) + readings
    and @count(:error) == before.count(:error)
    and @has_error_note() == before.has_error_note()
}

pub fn Report.new() -> Report {
  claim result.count(:error) == 0 and result.count(:warning) == 0 and not result.has_error_note()

  Report { readings: Map() }
}

pub fn Report.add(edit self, file: Str, line: Int?, severity: Severity, message: Str) {
  claim @follows(old self, 0)
  claim @has_error_note() == (severity == :error or (old self).has_error_note())

  _ = @readings.get_or_insert(Note { file, line, severity, message }, 0)
}

pub fn Report.leave_out(edit self, readings: Size, file: Str, line: Int, message: Str) {
  claim @follows(old self, readings) and @has_error_note()

  @readings.get_or_insert(Note { file, line, severity: :error, message }, 0) += readings
}

// Counts readings that aren't written because others stand for them.
pub fn Report.pass_over(edit self, readings: Size, file: Str, fate: Str) {
  claim @passes_over(old self, readings)

  note = Note { file, line: none, severity: :warning, message: fate }
  @readings.get_or_insert(note, 0) += readings
}

pub fn Report.has_errors(self) -> Bool {
  claim result == @has_error_note()

  // A reading can't be left out without an error.
  claim if @count(:error) > 0 { result }

  @readings.any((note, _) => note.severity == :error)
}

// Words the notes, in order of file and line.
pub fn Report.lines(self) -> List<Text> {
  // Every note gets a line, with its count.
  claim result.size == @readings.size
  claim every note, readings in @readings { result.has(worded(note, readings)) }

  @readings.entry_list()
    .sorted_by(entry => (entry.key.file[..], entry.key.line else 0))
    .map(entry => worded(entry.key, entry.value))
}

fn worded(note: Note, readings: Size) -> Text {
  location = if note.line is some(line) { "{note.file}:{line}" } else { note.file }
  count = readings.with_noun("reading", "readings")
  message = match note.severity {
    _ if readings == 0 => note.message
    :error => "{note.message} ({count} left out)"
    :warning => "{count} {note.message}"
  }

  "{location}: {note.severity.name}: {message}"
}

test "notes are sorted, and a repeated one adds up its readings" {
  var report = Report.new()
  report.add("a.xml", 10, :warning, "odd")
  report.pass_over(1, "a.xml", "replaced")
  report.pass_over(1, "a.xml", "replaced")
  expect not report.has_errors()

  report.leave_out(2, "a.xml", 9, "broken")
  report.leave_out(3, "a.xml", 9, "broken")
  expect report.has_errors()
  expect report.lines() == [
    "a.xml: warning: 2 readings replaced",
    "a.xml:9: error: broken (5 readings left out)",
    "a.xml:10: warning: odd",
  ]
}
