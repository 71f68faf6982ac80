// Collects what the analyst has to be told.

// After an error, something is missing from the table. After a warning, nothing is.
pub type Severity = error | warning

// It has no line if it's about a whole file.
pub data Note { file: Text, line: Int?, severity: Severity, message: Text }

// A note that's given many times is kept once, with the number of readings that it has cost.
pub type Report { left_out: Map<Note, Int> }

pub fn Report.new() -> Report { Report { left_out: Map() } }

pub fn Report.add(edit self, file: Str, line: Int?, severity: Severity, message: Str) {
  _ = @left_out.get_or_insert(Note { file, line, severity, message }, 0)
}

pub fn Report.leave_out(edit self, readings: Size, file: Str, line: Int, message: Str) {
  @left_out.get_or_insert(Note { file, line, severity: :error, message }, 0) += readings
}

pub fn Report.has_errors(self) -> Bool { @left_out.any((note, _) => note.severity == :error) }

// Words the notes, in order of file and line.
pub fn Report.lines(self) -> List<Text> {
  @left_out.entry_list()
    .sorted_by(entry => (entry.key.file[..], entry.key.line else 0))
    .map(entry => {
      note = entry.key
      cost = if entry.value > 0 {
        " ({entry.value.with_noun("reading", "readings")} left out)"
      } else {
        ""
      }

      place = if note.line is some(line) { "{note.file}:{line}" } else { note.file }
      "{place}: {note.severity.name}: {note.message}{cost}"
    })
}

test "notes are sorted, and a repeated one adds up its readings" {
  var report = Report.new()
  report.add("a.xml", 10, :warning, "odd")
  expect not report.has_errors()

  report.leave_out(2, "a.xml", 9, "broken")
  report.leave_out(3, "a.xml", 9, "broken")
  expect report.has_errors()
  expect report.lines()
    == ["a.xml:9: error: broken (5 readings left out)", "a.xml:10: warning: odd"]
}
