// These tests run the real main on a simulated machine.
import random
import tasks
import server/scenarios { CommandResult, run_command, start_command, write_file }
import ./end_to_end/printed { column, columns, home_table, readings_told, totals_heading }
import ./samples { home, home_feed, june_1, new_year, power_feed }

// Sets up a simulated machine that has home.xml, where `run_command` runs the real main.
pub fn with_tool(scene: fn()) {
  scenarios.run(main, autostart: false, files: [("home.xml", home)], scene)
}

test "a feed becomes a table" with scenarios {
  with_tool(() => {
    expect run_command("home.xml") == CommandResult { stdout: home_table }
    expect run_command("-", input: home)
      == CommandResult { stdout: home_table.replace("home.xml", "stdin") }
    expect run_command("--help").stdout.contains("usage")
  })
}

test "if a file can't be read, there's no table" with scenarios {
  with_tool(() => {
    write_file("cut.xml", "<feed>\n<entry>")
    expect run_command("absent.xml home.xml cut.xml") == CommandResult {
      exit_code: 2,
      stderr: """
        greenbutton: absent.xml: no such file or folder
        cut.xml:2: error: the file ends inside an element (is it cut short?)

        """,
    }

    expect run_command("").exit_code == 2
  })
}

test "a title can't run as a formula or break a row, and a negative value stays a number"
    with scenarios {
  with_tool(() => {
    write_file("odd.xml", home.replace("12 Elm St", "=1,\"2\"\n3").replace("512250", "-512250"))
    result = run_command("odd.xml")
    expect column(result, "title")[0] == "'=1,\"2\"\n3"
    expect column(result, "value") == ["-512.25", "430", "398.001", "401.5"]
  })
}

// Changes one byte of a valid feed, or cuts the feed there.
test "damaged input doesn't hang or crash the program" (position: u16, new_byte: u8?) {
  var input = copy home
  at = Int(position) % input.size
  if new_byte is some(byte) { input[at] = byte } else { input.truncate(at) }
  _ = tasks.isolated(limits: tasks.Limits { cpu: :total(1s), memory: 1 << 28 }, () => {
    var report = Report.new()
    parsed = feed.read("f", xml_reader.decode(input), edit report) catch _ { return 0 }
    download = Download { position: 0, has_others: false, fallback: :unknown }
    rows.of_feed(parsed, download, edit report).size
  })
}

test "a reader that goes away ends the tool with 141" with scenarios {
  with_tool(() => {
    process = start_command("home.xml")
    process.close_output()
    expect process.wait_for_exit(1m) == 141
  })
}

test "totals guard the feed's text against formulas, as the interval table does" with scenarios {
  (from, heading) =
    each(("Home", "title"), ("UsagePoint/1", "usage_point"), ("MeterReading/1", "meter_reading"))
  text = each("=1", "@a", "a;-b", "a,b&quot;", "-5", "a&#10;+b")
  with_tool(() => {
    write_file("a.xml", home_feed([samples.reading(new_year, -5)]).replace(from, text))
    result = run_command("--totals day a.xml")
    expect column(result, heading) == column(run_command("a.xml"), heading)
    expect column(result, "value") == ["-5"]
  })
}

test "a download is a repeat of its copies with CR LF and with lone CRs" with scenarios {
  text = power_feed("12 Elm St\nSpringfield", 0, [1, 2])
  with_tool(() => {
    write_file("a.xml", text)
    write_file("b.xml", text.replace("\n", "\r\n"))
    write_file("c.xml", text.replace("\n", "\r"))
    result = run_command("a.xml b.xml c.xml")
    expect columns(result, ["file", "line", "title", "value"])
      == ["c.xml 8 12 Elm St\nSpringfield 1", "c.xml 9 12 Elm St\nSpringfield 2"]
    expect readings_told(result, "given again") == 4 and result.exit_code == 0
  })
}

test "line endings never change the table, the messages or the exit code, however they're mixed" (
  seed: u32,
  extra_break: u16?,
) with scenarios {
  // Between them, these have breaks in every kind of text, and each kind of exit code.
  var text = each(
    home.replace("12 Elm St", "12\n\nElm<![CDATA[\nSt\n]]><!--\n--><b\n>&#13;\né</b\n>"),
    home.replace("UTF-8", "ISO-8859-1").replace("12 Elm St", "é\nSt"),
    home.replace("MeterReading/1", "Meter\nReading/1"),
    home.replace("430000", "430\n000"),
    home.replace("430000", "\u{3}"),
    home.replace("</feed>", ""),
  )
  if extra_break is some(position) { text.insert(Int(position) % text.size, '\n') }

  var rng = random.new(seed), mixed = List<u8>()
  for byte in text {
    if byte != '\n' {
      mixed.push(byte)
      continue
    }

    // An LF just after a lone CR would join it.
    mixed.extend(["\r", "\r\n", "\n"][rng.below(if mixed.ends_with("\r") { 2 } else { 3 })])
  }

  with_tool(() => {
    expect run_command("-", input: mixed) == run_command("-", input: text)
  })
}

test "a row with a negative value has every cell in quotes, and no other row does" with scenarios {
  readings = [samples.reading(1_730_613_600, -2505), samples.reading(1_730_610_000, 4300)]
  text = home_feed(readings, power: -1).replace("<flowDirection>1", "<flowDirection>4")
  with_tool(() => {
    expect run_command("-", input: text) == CommandResult {
      stdout: """
        {home_table.lines()[0]}
        stdin,8,UsagePoint/1,Home,electricity,MeterReading/1,2024-11-03T05:00:00Z,2024-11-03T01:00:00-04:00,3600,430,Wh,net,deltaData
        "stdin","7","UsagePoint/1","Home","electricity","MeterReading/1","2024-11-03T06:00:00Z","2024-11-03T01:00:00-05:00","3600","-250.5","Wh","net","deltaData"

        """,
    }
  })
}

test "a total only has every cell in quotes if its series' text could run as a formula"
    with scenarios {
  with_tool(() => {
    for at, (title, value) in [("Home", -5), ("=Shop", 7), ("Barn, east", -9)] {
      text = home_feed([samples.reading(june_1, value)])
        .replace("Home", title)
        .replace("<flowDirection>1", "<flowDirection>4")
      write_file("{at + 1}.xml", text.replace("/1", "/{at + 1}"))
    }

    expect run_command("--totals day 1.xml 2.xml 3.xml") == CommandResult {
      stdout: """
        {totals_heading}
        UsagePoint/1,Home,electricity,MeterReading/1,2024-06-01,-5,Wh,net,1,86400,82800,0
        "UsagePoint/2","'=Shop","electricity","MeterReading/2","2024-06-01","7","Wh","net","1","86400","82800","0"
        UsagePoint/3,"Barn, east",electricity,MeterReading/3,2024-06-01,-9,Wh,net,1,86400,82800,0

        """,
    }
  })
}

test "a download that's cut after a whole reading gives no table" with scenarios {
  text = power_feed("Home", 0, [1])
  with_tool(() => {
    write_file("a.xml", text)
    write_file("b.xml", text.cut_text("</e:IntervalBlock>").0)
    expect run_command("a.xml b.xml") == CommandResult {
      exit_code: 2,
      stderr: "b.xml:7: error: the file ends inside an element (is it cut short?)\n",
    }
  })
}
