// --zone stands in for time settings that can't be used, and is checked against the feed.
import server/scenarios { CommandResult, run_command, write_file }
import ../main { with_tool }
import ../samples { gas_feed, home, home_feed, new_year, new_york }
import ./printed { column, columns, home_table, totals_table }

test "--zone stands in for rules that are missing or unsupported" with scenarios {
  (from, to, cause) = each(
    ("360E2000", "3C0E2000", `16: warning: dstStartRule "3C0E2000" isn't supported`),
    ("<tzOffset>-18000</tzOffset>", "", "16: warning: tzOffset is missing"),
    (
      `"self" href="LocalTimeParameters/1"`,
      `"self" href="LocalTimeParameters/2"`,
      "5: warning: this UsagePoint links to LocalTimeParameters/1, which isn't in the feed",
    ),
  )
  rules = each("America/New_York", "EST5EDT,M3.2.0,M11.1.0")
  with_tool(() => {
    write_file("home.xml", home.replace(from, to))
    expect run_command("home.xml --zone {rules}")
      == CommandResult { stdout: home_table, stderr: "home.xml:{cause}, so --zone is used\n" }
  })
}

test "a POSIX rule in --zone puts the clocks forward" with scenarios {
  chicago = new_york.replace("-18000", "-21600").replace("360E2000", "3C0E2000")
  readings = [samples.reading(1_710_054_000, 5), samples.reading(1_710_057_600, 6)]
  with_tool(() => {
    write_file("a.xml", home_feed(readings, time_settings: chicago))
    result = run_command("--zone CST6CDT,M3.2.0,M11.1.0 a.xml")
    expect columns(result, ["start_local", "value"])
      == ["2024-03-10T01:00:00-06:00 5", "2024-03-10T03:00:00-05:00 6"]
    expect result.stderr
      == "a.xml:3: warning: dstStartRule \"3C0E2000\" isn't supported, so --zone is used\n"
    expect result.exit_code == 0
  })
}

test "--zone doesn't override a feed's rules, and a disagreement is reported" with scenarios {
  with_tool(() => {
    expect run_command("home.xml --zone America/New_York") == CommandResult { stdout: home_table }
    expect run_command("home.xml --zone Europe/Paris") == CommandResult {
      stdout: home_table,
      stderr: "home.xml:16: warning: these settings are used, though --zone disagrees\n",
    }

    expect run_command("- --zone Europe/Paris", input: home.replace("360E2000", "")).stderr
      .contains("stdin:16: warning: tzOffset -18000 with dstOffset 3600 doesn't fit --zone\n")
    expect run_command("home.xml --zone Mars/Olympus").exit_code == 2
  })
}

test "a --zone that doesn't fit a feed's offsets gets a warning, and is still used" with scenarios {
  is_used = "a.xml:3: warning: dstStartRule is missing, so --zone is used\n"
  with_tool(() => {
    winter = home_feed([samples.reading(new_year, 5)])
    write_file("a.xml", winter.replace(new_york, "<tzOffset>-18000</tzOffset>"))
    chicago = run_command("--zone America/Chicago a.xml")
    expect column(chicago, "start_local") == ["2023-12-31T23:00:00-06:00"]
    expect chicago.stderr == "a.xml:3: warning: tzOffset -18000 doesn't fit --zone\n{is_used}"
    expect chicago.exit_code == 0
    expect run_command("--zone America/New_York a.xml").stderr == is_used

    summer = home_feed([samples.reading(1_719_806_400, 5)])
    write_file("a.xml", summer.replace("<dstStartRule>360E2000</dstStartRule>", ""))
    expect run_command("--zone {each("EST", "America/Chicago")} --totals day a.xml")
      == CommandResult {
        stdout: totals_table(["2024-06-30,5,Wh,forward,1,86400,82800,0"]),
        stderr: "a.xml:3: warning: tzOffset -18000 with dstOffset 3600 doesn't fit --zone\n{is_used}",
      }

    expect run_command("--zone America/New_York a.xml").stderr == is_used
  })
}

// Offsets in January of 2022 and 2023, and in each July. Mexico gave up summer time between them.
table Region | zone_name: Str           | january: Int | july_2022: Int | july_2023: Int {
  chicago    | "America/Chicago"        | -21_600      | -18_000        | -18_000
  by_rule    | "EST5EDT,M3.2.0,M11.1.0" | -18_000      | -14_400        | -14_400
  steady     | "EST"                    | -18_000      | -18_000        | -18_000
  sydney     | "Australia/Sydney"       | 39_600       | 36_000         | 36_000
  lord_howe  | "Australia/Lord_Howe"    | 39_600       | 37_800         | 37_800
  mexico     | "America/Mexico_City"    | -21_600      | -18_000        | -21_600
}

const start_of_2023 = 1_672_531_200  // In UTC.

test "without usable rules, there's a warning just when --zone doesn't fit in some reading's year"
    with scenarios {
  region = each(Region.all)
  standard = each(region.january, region.july_2022, region.january - 3600)
  (written, shift) = each(
    ("<dstOffset>3600</dstOffset>", some(3600)),
    ("<dstOffset>-3600</dstOffset>", some(-3600)),
    ("<dstOffset>1800</dstOffset>", some(1800)),
    ("<dstOffset>360000</dstOffset>", none),
    ("<dstOffset>x</dstOffset>", none),
    ("", none),
  )
  with_tool(() => {
    for starts in [
      List.filled(1, start_of_2023 - 1),
      [start_of_2023],
      [start_of_2023 - 1, start_of_2023],
    ] {
      is_fit = starts.all(start => {
        july = if start < start_of_2023 { region.july_2022 } else { region.july_2023 }
        found = [region.january, july].sorted()
        if shift is some(seconds) {
          found == [standard, standard + seconds].sorted()
        } else {
          found[0] == standard
        }
      })

      for rules in ["", "<dstStartRule>3C0E2000</dstStartRule><dstEndRule>B40E2000</dstEndRule>"] {
        settings = "<tzOffset>{standard}</tzOffset>{written}{rules}"
        text = gas_feed(settings, starts.map(start => samples.reading(start, 1, duration: 1)))
        result = run_command("- --zone {region.zone_name}", input: text)
        expect result.stderr.count("doesn't fit --zone") == Int(not is_fit)
        expect result.exit_code == 0
      }
    }
  })
}
