// A number is read whole and scaled exactly, or else is reported.
import server/scenarios { CommandResult, run_command, write_file }
import ../main { with_tool }
import ../samples { home, home_feed, new_year }
import ./printed { column, columns, home_table }

test "a value reaches the table with every digit, however long it is" with scenarios {
  digits = "1234567890".repeat(5)
  (stated, scaled) = each(
    ("{digits}789", "{digits}.789"),
    ("-{digits}001", "-{digits}.001"),
    ("0.{"0".repeat(400)}1", "0.{"0".repeat(403)}1"),
  )
  with_tool(() => {
    expect column(run_command("-", input: home.replace("512250", stated)), "value")[0] == scaled
  })
}

test "a multiplier in a skipped namespace is an error, unless a proper one is beside it"
    with scenarios {
  proper = "<powerOfTenMultiplier>-3</powerOfTenMultiplier>"
  skipped = "<powerOfTenMultiplier xmlns='http://naesb.org/espi/'>-3</powerOfTenMultiplier>"
  with_tool(() => {
    write_file("home.xml", home.replace(proper, skipped))
    result = run_command("home.xml")
    expect column(result, "value") == [] and result.exit_code == 1
    expect result.stderr
      == "home.xml:59: error: powerOfTenMultiplier isn't in ESPI's namespace (4 readings left out)\n"

    write_file("home.xml", home.replace(proper, skipped + proper))
    expect run_command("home.xml") == CommandResult { stdout: home_table }
  })
}

test "a number may have comments and CDATA inside, but no element" with scenarios {
  text = home_feed([
    samples.reading(new_year, 1).replace(">1<", ">1<b>2</b>3<"),
    samples.reading(new_year + 3600, 4).replace(">4<", ">4<!-- checked -->5<![CDATA[6]]><"),
    samples.reading(new_year + 7200, 8).replace(">3600<", ">36<b>0</b>0<"),
    samples.reading(new_year + 10_800, 9),
  ])
  with_tool(() => {
    result = run_command("-", input: text)
    expect columns(result, ["line", "duration_seconds", "value"]) == ["8 3600 456", "10 3600 9"]
    expect result.exit_code == 1
    expect result.stderr.lines() == [
      "stdin:7: error: value with an element inside isn't a number (1 reading left out)",
      "stdin:9: error: duration with an element inside isn't a whole number (1 reading left out)",
    ]
  })
}

// Returns each number or daylight-saving rule in a feed, between all that's before and after it.
fn numbers_in(text: Str) -> List<(Text, Text, Text)> {
  var found = List<(Text, Text, Text)>()
  for at, byte in text.bytes {
    if byte != '>' { continue }
    number = text[at + 1..].cut('<').0
    if number.trim_prefix("-").parse_digits(16) is none { continue }
    found.push((text[..at + 1], number, text[at + 1 + number.size..]))
  }

  found
}

test "any number or rule with an element inside is treated as x would be there" with scenarios {
  // Some fields only matter if readings have no timePeriod, or if there's no summer time.
  whole = home.utf8_lossy()
  text = each(
    whole,
    whole.replace("timePeriod", "other"),
    whole.replace("<dstOffset>3600", "<dstOffset>0"),
    whole.replace("360E2000", "FFFFFFFF").replace("B40E2000", "FFFFFFFF"),
  )
  (before, number, after) = each(numbers_in(text))
  with_tool(() => {
    expected = run_command("-", input: "{before}x{after}")
    for marked in [
      "{number[..1]}<b>2</b>{number[1..]}",
      "<b>{number}</b>",
      "{number}<b xmlns='urn:other'/>",
    ] {
      result = run_command("-", input: "{before}{marked}{after}")
      expect result.stdout == expected.stdout and result.exit_code == expected.exit_code
      expect result.stderr == expected.stderr.replace(`"x"`, "with an element inside")
    }
  })
}
