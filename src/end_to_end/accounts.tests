// An account is a title and a service. Readings of different ones never stand for each other.
import server/scenarios { run_command, write_file }
import ../main { with_tool }
import ../samples { FewFiles, FewHours, FewValues, home, home_feed, new_year, readings_from }
import ./printed { column, columns, named, readings_told }

const accounts_conflict = """
  a.xml:9: error: {named("2024-01-01T07:00:00Z")}: this reading conflicts with the one at b.xml:7, and their titles or services differ (1 reading left out)
  b.xml:7: error: {named("2024-01-01T07:00:00Z")}: this reading conflicts with the one at a.xml:9, and their titles or services differ (1 reading left out)

  """

test "--prefer-later doesn't replace one customer's reading with another's" with scenarios {
  with_tool(() => {
    write_file("a.xml", home_feed(readings_from(new_year, [5, 0, 7])))
    write_file("b.xml", home_feed(readings_from(new_year + 2 * 3600, [9, 3]), title: "Shop"))
    result = run_command("--prefer-later a.xml b.xml")
    expect columns(result, ["file", "line", "title", "value"])
      == ["a.xml 7 Home 5", "a.xml 8 Home 0", "b.xml 8 Shop 3"]
    expect result.stderr == accounts_conflict and result.exit_code == 1
  })
}

test "an equal reading isn't a repeat if its title or service differs, even by being empty"
    with scenarios {
  (from, to) = each(
    ("Home", "Shop"),
    ("Home", "home"),
    ("Home", ""),
    ("<kind>0</kind>", "<kind>1</kind>"),
    ("<kind>0</kind>", ""),
  )
  with_tool(() => {
    write_file("a.xml", home_feed(readings_from(new_year, [5, 0, 7])))
    write_file("b.xml", home_feed(readings_from(new_year + 2 * 3600, [7, 3])).replace(from, to))
    result = run_command("a.xml b.xml {each("", "--prefer-later")}")
    expect columns(result, ["file", "line", "value"]) == ["a.xml 7 5", "a.xml 8 0", "b.xml 8 3"]
    expect result.stderr == accounts_conflict and result.exit_code == 1
  })
}

test "a reading that conflicts with its own account and with another is told of the other"
    with scenarios {
  readings = [
    samples.reading(new_year, 30, 10_800),
    samples.reading(new_year + 3600, 10),
    samples.reading(new_year + 10_800, 8),
  ]
  with_tool(() => {
    write_file("a.xml", home_feed(readings))
    write_file("b.xml", home_feed(readings_from(new_year + 2 * 3600, [9]), title: "Shop"))
    result = run_command("a.xml b.xml")
    expect columns(result, ["file", "line", "value"]) == ["a.xml 9 8"] and result.exit_code == 1
    expect result.stderr == """
      a.xml:7: error: {named("2024-01-01T05:00:00Z")}: this reading conflicts with the one at b.xml:7, and their titles or services differ (1 reading left out)
      a.xml:8: error: {named("2024-01-01T06:00:00Z")}: this reading conflicts with the one at a.xml:7 (1 reading left out)
      b.xml:7: error: {named("2024-01-01T07:00:00Z")}: this reading conflicts with the one at a.xml:7, and their titles or services differ (1 reading left out)

      """
  })
}

test "a renamed account is written where its downloads don't overlap" with scenarios {
  with_tool(() => {
    write_file("a.xml", home_feed(readings_from(new_year, [5, 0, 7])))
    write_file("b.xml", home_feed(readings_from(new_year + 3 * 3600, [9]), title: "Shop"))
    result = run_command("a.xml b.xml")
    expect columns(result, ["title", "value"]) == ["Home 5", "Home 0", "Home 7", "Shop 9"]
    expect result.stderr == "" and result.exit_code == 0
  })
}

test "a title with markup is read as all its text, in order" with scenarios {
  (written, title) = each(
    ("<div xmlns='http://www.w3.org/1999/xhtml'> Corner <b>Cafe</b> 2 </div>", "Corner Cafe 2"),
    (" é<b>b<i> c </i></b> <br/><!-- x -->&amp;<u><![CDATA[<d>]]> </u> ", "éb c  &<d>"),
    ("&lt;b>Home&lt;/b>", "<b>Home</b>"),
    ("<div> </div></title><title><b>Second</b>", "Second"),
    ("<div> <br/> </div>", ""),
  )
  with_tool(() => {
    result = run_command("-", input: home_feed(readings_from(new_year, [5]), title: written))
    expect column(result, "title") == [title] and result.stderr == "" and result.exit_code == 0
  })
}

test "titles with markup are compared by their text" with scenarios {
  with_tool(() => {
    write_file("a.xml", home_feed(readings_from(new_year, [5, 0, 7]), title: "<div>Home</div>"))
    write_file(
      "b.xml",
      home_feed(readings_from(new_year + 2 * 3600, [7, 3]), title: "<div>Shop</div>"),
    )
    write_file("c.xml", home_feed(readings_from(new_year + 2 * 3600, [7, 3])))
    expect run_command("a.xml b.xml").stderr == accounts_conflict
    expect column(run_command("a.xml c.xml"), "value") == ["5", "0", "7", "3"]
  })
}

table DrawnAccount | title: Str | service: Int {
  house            | "Home"     | 0
  shop             | "Shop"     | 0
  untitled         | ""         | 0
  house_gas        | "Home"     | 1
}

type StartHour = Int where 0 <= it <= 5

// A reading of a meter whose addresses are the same in every file.
data DrawnReading { file: FewFiles, start: StartHour, hours: FewHours, value: FewValues }

type DrawnReadings = List<DrawnReading> where it.size <= 8

fn DrawnReading.has_period_of(self, other: DrawnReading) -> Bool {
  @start == other.start and @hours == other.hours
}

fn DrawnReading.shares_time(self, other: DrawnReading) -> Bool {
  @has_period_of(other) or (@start < other.start + other.hours and other.start < @start + @hours)
}

test "readings of different accounts never stand for each other, and each that meets one is told so" (
  accounts: [DrawnAccount; 3],
  readings: DrawnReadings,
  prefer_later: Bool,
) with scenarios {
  with_tool(() => {
    for file, account in accounts {
      own = readings
        .filter(reading => reading.file == file)
        .map(reading => samples.reading(3600 * reading.start, reading.value, 3600 * reading.hours))
      write_file("{file}.xml", home_feed(own, account.title, account.service))
    }

    result = run_command("0.xml 1.xml 2.xml {if prefer_later { "--prefer-later" } else { "" }}")
    is_replaced = readings.map(
      reading => prefer_later and readings.any(later => {
        later.file > reading.file
          and later.has_period_of(reading)
          and accounts[later.file] == accounts[reading.file]
      })
    )
    standing = List.filled_by(readings.size, at => at).filter(at => not is_replaced[at])

    var written = List<Text>(), disputed = 0
    for at in standing {
      reading = readings[at]
      location =
        "{reading.file}.xml:{7 + readings[..at].count(other => other.file == reading.file)}"
      rivals = standing
        .filter(other => other != at and readings[other].shares_time(reading))
        .map(other => readings[other])
      meets_other_account = rivals.any(rival => accounts[rival.file] != accounts[reading.file])
      expect meets_other_account == result.stderr.lines().any(line => {
        line.starts_with("{location}: error") and line.contains("titles or services differ")
      })

      if meets_other_account
          or rivals.any(rival => DrawnReading { ..rival, file: reading.file } != reading)
          or Set.of(rivals.map(rival => rival.file) + [reading.file]).size <= rivals.size {
        disputed += 1
      } else if rivals.all(rival => rival.file < reading.file) {
        written.push("{location.replace(":", " ")} {accounts[reading.file].title}")
      }
    }

    expect columns(result, ["file", "line", "title"]).sorted() == written.sorted()
    expect readings_told(result, "replaced from") == readings.size - standing.size
    expect readings_told(result, "left out") == disputed
    expect result.exit_code == u8(Int(disputed > 0))
  })
}
