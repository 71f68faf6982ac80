// Tests the command's input, output and exit codes. Each rule's runs have a file in end_to_end/.
import tasks
import server/scenarios { CommandResult, run_command, start_command, write_file }
import ./end_to_end/printed { home_table }
import ./samples { home, home_feed, new_year, readings_from }

// Sets up a simulated machine that has home.xml, where `run_command` runs the real main.
pub fn with_tool(scene: fn()) {
  scenarios.run(main, autostart: false, files: [("home.xml", home)], scene)
}

test "a feed becomes a table" with scenarios {
  with_tool(() => {
    expect run_command("home.xml") == CommandResult { stdout: home_table }
    expect run_command("-", input: home)
      == CommandResult { stdout: home_table.replace("home.xml", "stdin") }
    expect run_command("--help").stdout.contains("usage")
  })
}

test "if a file can't be read, there's no table" with scenarios {
  with_tool(() => {
    write_file("cut.xml", "<feed>\n<entry>")
    expect run_command("absent.xml home.xml cut.xml") == CommandResult {
      exit_code: 2,
      stderr: """
        greenbutton: absent.xml: no such file or folder
        cut.xml:2: error: the file ends inside an element (is it cut short?)

        """,
    }

    expect run_command("").exit_code == 2
  })
}

test "a download that's cut after a whole reading gives no table" with scenarios {
  text = home_feed(readings_from(new_year, [1]))
  with_tool(() => {
    write_file("a.xml", text)
    write_file("b.xml", text.cut_text("</e:IntervalBlock>").0)
    expect run_command("a.xml b.xml") == CommandResult {
      exit_code: 2,
      stderr: "b.xml:7: error: the file ends inside an element (is it cut short?)\n",
    }
  })
}

// Changes one byte of a valid feed, or cuts the feed there.
test "damaged input doesn't hang or crash the program" (position: u16, new_byte: u8?) {
  var input = copy home
  at = Int(position) % input.size
  if new_byte is some(byte) { input[at] = byte } else { input.truncate(at) }
  _ = tasks.isolated(limits: tasks.Limits { cpu: :total(1s), memory: 1 << 28 }, () => {
    var report = Report.new()
    parsed = feed.read("f", xml_reader.decode(input), edit report) catch _ { return 0 }
    download = Download { position: 0, has_others: false, fallback: :unknown }
    rows.of_feed(parsed, download, edit report).size
  })
}

test "a reader that goes away ends the tool with 141" with scenarios {
  with_tool(() => {
    process = start_command("home.xml")
    process.close_output()
    expect process.wait_for_exit(1m) == 141
  })
}
