// A feed's line endings change nothing that a run prints.
import random
import server/scenarios { run_command, write_file }
import ../main { with_tool }
import ../samples { home, home_feed, new_year, readings_from }
import ./printed { columns, readings_told }

test "a download is a repeat of its copies with CR LF and with lone CRs" with scenarios {
  text = home_feed(readings_from(new_year, [1, 2]), title: "12 Elm St\nSpringfield")
  with_tool(() => {
    write_file("a.xml", text)
    write_file("b.xml", text.replace("\n", "\r\n"))
    write_file("c.xml", text.replace("\n", "\r"))
    result = run_command("a.xml b.xml c.xml")
    expect columns(result, ["file", "line", "title", "value"])
      == ["c.xml 8 12 Elm St\nSpringfield 1", "c.xml 9 12 Elm St\nSpringfield 2"]
    expect readings_told(result, "given again") == 4 and result.exit_code == 0
  })
}

test "line endings never change the table, the messages or the exit code, however they're mixed" (
  seed: u32,
  extra_break: u16?,
) with scenarios {
  // Between them, these have breaks in every kind of text, and each kind of exit code.
  var text = each(
    home.replace("12 Elm St", "12\n\nElm<![CDATA[\nSt\n]]><!--\n--><b\n>&#13;\né</b\n>"),
    home.replace("UTF-8", "ISO-8859-1").replace("12 Elm St", "é\nSt"),
    home.replace("MeterReading/1", "Meter\nReading/1"),
    home.replace("430000", "430\n000"),
    home.replace("430000", "\u{3}"),
    home.replace("</feed>", ""),
  )
  if extra_break is some(position) { text.insert(Int(position) % text.size, '\n') }

  var rng = random.new(seed), mixed = List<u8>()
  for byte in text {
    if byte != '\n' {
      mixed.push(byte)
      continue
    }

    // An LF just after a lone CR would join it.
    mixed.extend(["\r", "\r\n", "\n"][rng.below(if mixed.ends_with("\r") { 2 } else { 3 })])
  }

  with_tool(() => {
    expect run_command("-", input: mixed) == run_command("-", input: text)
  })
}
