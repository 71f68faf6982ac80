// Both tables are valid CSV, and none of a feed's text can run as a formula.
import server/scenarios { CommandResult, run_command, write_file }
import ../main { with_tool }
import ../samples { home, home_feed, june_1, new_year }
import ./printed { column, home_table, totals_heading }

test "a title can't run as a formula or break a row, and a negative value stays a number"
    with scenarios {
  with_tool(() => {
    write_file("odd.xml", home.replace("12 Elm St", "=1,\"2\"\n3").replace("512250", "-512250"))
    result = run_command("odd.xml")
    expect column(result, "title")[0] == "'=1,\"2\"\n3"
    expect column(result, "value") == ["-512.25", "430", "398.001", "401.5"]
  })
}

test "a row with a negative value has every cell in quotes, and no other row does" with scenarios {
  readings = [samples.reading(1_730_613_600, -2505), samples.reading(1_730_610_000, 4300)]
  text = home_feed(readings, power: -1, flow: 4)
  with_tool(() => {
    expect run_command("-", input: text) == CommandResult {
      stdout: """
        {home_table.lines()[0]}
        stdin,8,UsagePoint/1,Home,electricity,MeterReading/1,2024-11-03T05:00:00Z,2024-11-03T01:00:00-04:00,3600,430,Wh,net,deltaData
        "stdin","7","UsagePoint/1","Home","electricity","MeterReading/1","2024-11-03T06:00:00Z","2024-11-03T01:00:00-05:00","3600","-250.5","Wh","net","deltaData"

        """,
    }
  })
}

test "totals guard the feed's text against formulas, as the interval table does" with scenarios {
  (from, heading) =
    each(("Home", "title"), ("UsagePoint/1", "usage_point"), ("MeterReading/1", "meter_reading"))
  text = each("=1", "@a", "a;-b", "a,b&quot;", "-5", "a&#10;+b")
  with_tool(() => {
    write_file("a.xml", home_feed([samples.reading(new_year, -5)]).replace(from, text))
    result = run_command("--totals day a.xml")
    expect column(result, heading) == column(run_command("a.xml"), heading)
    expect column(result, "value") == ["-5"]
  })
}

test "a total only has every cell in quotes if its series' text could run as a formula"
    with scenarios {
  with_tool(() => {
    for at, (title, value) in [("Home", -5), ("=Shop", 7), ("Barn, east", -9)] {
      text = home_feed([samples.reading(june_1, value)], title, flow: 4)
      write_file("{at + 1}.xml", text.replace("/1", "/{at + 1}"))
    }

    expect run_command("--totals day 1.xml 2.xml 3.xml") == CommandResult {
      stdout: """
        {totals_heading}
        UsagePoint/1,Home,electricity,MeterReading/1,2024-06-01,-5,Wh,net,1,86400,82800,0
        "UsagePoint/2","'=Shop","electricity","MeterReading/2","2024-06-01","7","Wh","net","1","86400","82800","0"
        UsagePoint/3,"Barn, east",electricity,MeterReading/3,2024-06-01,-9,Wh,net,1,86400,82800,0

        """,
    }
  })
}
