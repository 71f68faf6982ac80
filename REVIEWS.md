# Reviews

## 2027-01-06, at 5f05cf0

I read all the code, and ran the built program on:

- 600 drawn pairs of shuffled, overlapping downloads around the clock changes of 15 zones, with and
  without `--kilo` and `--prefer-later`. Rows and totals matched Python's decimals and time zones.
- odd values, multipliers, titles, zones, links and `xml:base`s, and the first and last years allowed
- a feed cut at every byte, given twice, nested in another, joined to another, all on one line, and
  read through a link or a pipe, and the program's own output as its input
- 40,000 meters, links, blocks or conflicts, 400,000 readings and 3.3 million totals. None took over
  4 seconds.

I saw no panic and no hang.

### Bugs, worst first

**1. A `--zone` that's one zone too far west isn't reported as disagreeing with the feed.**

    sed /dstStartRule/d examples/home.xml | tmp/main --zone America/Chicago --totals day -

- Right: a warning that `tzOffset -18000` doesn't fit `--zone`, as America/Denver and
  America/Halifax get. The feed says that standard time is UTC-5, and Chicago's is UTC-6. NOTES.md
  promises a warning if `--zone` "disagrees with a feed's settings".
- Seen: exit 0, and only "dstStartRule is missing, so --zone is used", just as for the right zone,
  America/New_York. Every local time is an hour early, so 512.25 Wh moves from 3 November to
  2 November. A January reading isn't warned of either, though its row shows `-06:00`.

**2. One download with two kinds of line ending conflicts with itself, if its title has two lines.**

    sed 's/12 Elm St/12 Elm St\nSpringfield/' examples/home.xml > a.xml
    sed 's/$/\r/' a.xml > b.xml
    tmp/main a.xml b.xml

- Right: four rows, a warning about repeats, and exit 0. XML 1.0 (section 2.11) reads CR LF and a
  lone CR as LF, so these are one document, and Python's parser agrees.
- Seen: no rows, exit 1, and eight errors that "their titles or services differ". `--prefer-later`
  doesn't help. Likewise, if a file's lines end in a lone CR, every row's `line` is 1.

**3. In a feed that's all on one line, messages don't say which readings they're about.**

    tr -d '\n' < examples/home.xml > a.xml
    sed 's/430000/1/; s/401500/2/' a.xml > b.xml
    tmp/main a.xml b.xml

- Right: errors that let the analyst find the two disputed hours. README.md says that errors tell
  "which readings or local times are missing".
- Seen: one error for each file, such as "a.xml:1: error: this reading conflicts with the one at
  b.xml:1 (2 readings left out)", with no meter and no time. The count and the table are right.
- Also, give such a feed New York's rules and 86400-second readings that start at 1678597200,
  1678680000, 1710046800 and 1710129600. Two are shortened, and NOTES.md gives each "its own
  warning". There's just one, with no count.

### For the owner to decide

README.md or NOTES.md names each of these gaps, but they could hurt. I tried each, and all exit 0.

With no message at all:

- **New addresses.** A second copy of home.xml with `MeterReading/2` for `MeterReading/1` doubles
  the day's usage, though its usage point, title, times and values are all the same.
- **A multiplier in another namespace** means no scaling. With `xmlns="http://naesb.org/espi/"` on
  that field alone, home.xml's 512.25 Wh is 512250 Wh.
- **A broken link beside a good one,** such as a block's `up` to `MeterReading/9/IntervalBlock` or
  a link to `ReadingType/9/`, though SPEC.md says that broken links are reported. A block's link to
  a UsagePoint other than its meter's is ignored too.
- **A block in base64** is missing from the table, beside a proper one. So is one that's given as
  `<content src="…">`, which no page mentions.
- **Reading quality.** A 0 that's marked as questionable is totaled like any other reading.
- **Older rules.** With today's US rules in the feed, 20 March 2006 is shown in summer time.

With only the usual warning that a reading was repeated or replaced:

- **Tiers.** 300 Wh in tier 1 and 300 Wh in tier 2, for one month and in separate blocks, give one
  row of 300.
- **Two customers,** or two phases, with the same addresses and title. `--prefer-later` replaces
  one's usage with the other's.
- **Two autumn hours with one stamp** become one, if they're equal and in separate blocks, or are
  replaced.

Two more that no page mentions:

- `--zone` refuses `UTC-6` for its reversed sign, but takes `CST-6`, `Etc/GMT-6` and
  `UTC-6CDT,M3.2.0,M11.1.0` as six hours ahead of UTC. That's right by POSIX, but is the same trap.
- `<value>1<b>2</b>3</value>` isn't valid ESPI, but is read as 13 with no message.

## 2027-01-06, second review, at 4178448

The code hasn't changed, so the three bugs above are still open. I read it all but the proofs in
src/proofs/, and ran the built program on what the first review didn't try:

- 599 zone names, 37 POSIX rules and 200 drawn pairs of feed rules, with every supported operator.
  Local times matched Python's, but for Tijuana in the 1970s, where the two tz databases are of
  different versions. The rules' day lengths were right too.
- 2,000 rewritings of one feed, with other prefixes, encodings, escapes, comments and orders. All
  gave the same rows. Of 15,000 feeds with random damage, each that Python could parse and the
  program accepted gave the same rows once Python had rewritten it.
- a full or closed output, a slow or non-blocking pipe, and signals while writing. No cut table
  came with exit 0.
- 10,000 files, 1,500 overlapping downloads, 2 million readings in one block, a million errors, and
  4.4 GB through a pipe. None took over 7 seconds.

I saw no panic and no hang, and no wrong row from a sound feed with its own time rules.

### Bugs, worst first

**1. A `--zone` with no summer time isn't reported as disagreeing with a feed that has it.**

    sed /dstStartRule/d examples/home.xml | tmp/main --zone EST --totals day -

- Right: a warning that the zone doesn't fit. The feed still says `dstOffset` 3600 and when summer
  ends, and `EST`, which is a natural thing to type for Eastern time, never changes its clocks.
  NOTES.md promises a warning if `--zone` "disagrees with a feed's settings".
- Seen: exit 0, and only "dstStartRule is missing, so --zone is used", just as for America/New_York.
  Summer's local times are an hour early, so 512.25 Wh moves to 2 November, and 3 November lasts
  86400 seconds. It's the same if the rule is there but unsupported, such as `3C0E2000`. Unlike in
  the first review's bug 1, the zone's standard offset is right.

**2. Of an entry's links down to data that's missing, only one is reported.**

    sed '30a <link rel="related" href="IntervalBlock/feb"/><link rel="related" href="IntervalBlock/mar"/>' \
      examples/home.xml | tmp/main -

- Right: both links are reported, as SPEC.md and rule 3 say of a broken link. These warnings are the
  interval table's only sign that a download lacks whole blocks or meters.
- Seen: exit 0, and one warning, which names `IntervalBlock/feb` and gives no count. So the analyst
  fetches February, and doesn't know that March is missing too. Likewise, a UsagePoint that links to
  a missing `MeterReading/gas` and `MeterReading/solar` is only warned of the gas.

**3. A link that leads to two different MeterReadings isn't reported, and they're added together.**

    { sed '$d; 7s|UsagePoint/1/MeterReading|MeterReading/1|; 29d' examples/home.xml
      sed -n '27,58{29d; s|1/IntervalBlock|2/IntervalBlock|; s/>17306/>17307/; p}' examples/home.xml
      echo '</feed>'; } | tmp/main --totals month -

Two entries have the `self` address `MeterReading/1`, each with its own blocks, and the UsagePoint
links to that address.

- Right: a report that the link is ambiguous, by rule 3. NOTES.md says that two entries "that differ
  are ambiguous if a link leads to both".
- Seen: no message, exit 0, and one total of 3483.502 Wh from both. It's the same if they lead to
  ReadingTypes with different multipliers, though each reading does get its own.

### For the owner to decide

With exit 0 and no message:

- **Rows with a negative value have every cell in quotes,** in the interval table, and other rows
  don't. It's valid CSV, but `awk -F,` reads `"-512.25"` as 0. With home.xml's first value negated,
  its sum is 1229.501 in place of 717.251, so a solar customer's exports drop out.
- **A misspelled tag is skipped,** as README.md leaves out checking against the schema. An
  `<intervalReading>` among proper ones is lost, which isn't among rule 6's limits, and
  `<PowerOfTenMultiplier>` turns 512.25 Wh into 512250 Wh.
- **Offsets in the wrong unit are believed.** A `tzOffset` of -5 gives local times at `-00:00:05`,
  and a `dstOffset` of 60 gives `-04:59`.
- **A second `self` link can double usage.** If a later download's MeterReading keeps its address
  but gains another that sorts first, such as `Archive/7`, it's taken for another meter.
- **One entry with many blocks and as many links** takes memory by the square. With 2,000 of each
  it's 460 MB, and with 4,000, in a file of 0.8 MB, it's 1.8 GB. I know of no utility that does so.

Reported, with exit 1, but no option brings the readings back:

- **The spring change costs daily readings in two more cases than rule 4's limits name.** README.md's
  "other overlaps are still conflicts" covers both.
  - A download ends partway through 11 March 2024, so that 86400 seconds from 1710046800 are followed
    by 43200 from 1710129600. Both readings are left out.
  - Daily readings have no `timePeriod`, in monthly blocks that start at local midnight. If March is
    stated as 31 days of 86400 seconds, 31 March and 1 April conflict. (If it's stated at its real
    length, all of March is left out, as NOTES.md says.)
- **A reading of no length** in the middle of an hourly one conflicts with it, so the hour is left
  out, though NOTES.md says that it "covers nothing". At the hour's start, both are kept.
