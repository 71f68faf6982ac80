import tzdata

fn rule(bits: u32) -> Rule { Rule.unpack(bits) else panic("a valid rule") }

fn date_in(bits: u32, year: time.Year) -> Text {
  "{time.Date.from_day_number(rule(bits).day_in(year))}"
}

test "each operator picks its day" {
  expect date_in(0x3150_2000, 2024) == "2024-03-21"  // The 21st.
  expect date_in(0x337a_2000, 2024) == "2024-03-29"  // The Friday on or after the 23rd.
  expect date_in(0x337a_2000, 2018) == "2018-03-23"
  expect date_in(0x340e_2000, 2024) == "2024-03-03"  // The first Sunday.
  expect date_in(0x360e_2000, 2024) == "2024-03-10"
  expect date_in(0x380e_2000, 2024) == "2024-03-17"
  expect date_in(0x3a0e_2000, 2024) == "2024-03-24"
  expect date_in(0x3e0e_2000, 2024) == "2024-03-31"  // The last Sunday.
  expect date_in(0x2e08_2000, 2024) == "2024-02-29"  // The last Thursday, in a leap year.
  expect rule(0x360e_2708).second == 2 * 3600 + 1800
}

test "a rule that doesn't name a time in every year is refused" {
  expect Rule.unpack(0) is none
  expect Rule.unpack(0xd60e_2000) is none  // Month 13.
  expect Rule.unpack(0x3c0e_2000) is none  // The fifth Sunday.
  expect Rule.unpack(0x3600_2000) is none  // No weekday.
  expect Rule.unpack(0x21d0_2000) is none  // 29 February.
  expect Rule.unpack(0x360f_8000) is none  // Hour 24.
  expect Rule.unpack(0x360e_2e10) is none  // Second 3600.
}

table Region | zone_name: Str        | standard: Offset | shift: Int | start: u32  | end: u32 {
  new_york   | "America/New_York"    | -18_000          | 3600       | 0x360e_2000 | 0xb40e_2000
  st_johns   | "America/St_Johns"    | -12_600          | 3600       | 0x360e_2000 | 0xb40e_2000
  berlin     | "Europe/Berlin"       | 3600             | 3600       | 0x3e0e_2000 | 0xae0e_3000
  jerusalem  | "Asia/Jerusalem"      | 7200             | 3600       | 0x337a_2000 | 0xae0e_2000
  sydney     | "Australia/Sydney"    | 36_000           | 3600       | 0xa40e_2000 | 0x440e_3000
  lord_howe  | "Australia/Lord_Howe" | 37_800           | 1800       | 0xa40e_2000 | 0x440e_2000
}

test "the clocks change in the same second as in the tz database, from 2014 to 2025" {
  region = each(Region.all)
  reference = tzdata.load(region.zone_name) else panic("a known zone")
  summer = Summer {
    offset: region.standard + region.shift,
    start: rule(region.start),
    end: rule(region.end),
  }

  for half_hour in 1_388_534_400..1_767_225_600 by 1800 {
    for instant in [half_hour - 1, half_hour] {
      expected = reference.offset_at(Moment.from_seconds(instant)).seconds
      expect summer.offset_at(region.standard, instant) == expected
    }
  }
}

test "any two rules give an offset at any instant" (
  summer: Summer,
  standard: Offset,
  instant: Instant,
) {
  expect [standard, summer.offset].has(summer.offset_at(standard, instant))
}

test "a change at the new year can fall in another year in UTC" {
  summer = Summer { offset: 39_600, start: rule(0x1010_0000), end: rule(0x6010_0000) }
  midnight = 1_704_067_200 - 36_000
  expect summer.offset_at(36_000, midnight - 1) == 36_000
  expect summer.offset_at(36_000, midnight) == 39_600
}
