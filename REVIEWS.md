# Reviews

## 2027-01-06, at 5f05cf0

I read all the code, and ran the built program on:

- 600 drawn pairs of shuffled, overlapping downloads around the clock changes of 15 zones, with and
  without `--kilo` and `--prefer-later`. Rows and totals matched Python's decimals and time zones.
- odd values, multipliers, titles, zones, links and `xml:base`s, and the first and last years allowed
- a feed cut at every byte, given twice, nested in another, joined to another, all on one line, and
  read through a link or a pipe, and the program's own output as its input
- 40,000 meters, links, blocks or conflicts, 400,000 readings and 3.3 million totals. None took over
  4 seconds.

I saw no panic and no hang.

### Bugs, worst first

**1. A `--zone` that's one zone too far west isn't reported as disagreeing with the feed.**

    sed /dstStartRule/d examples/home.xml | tmp/main --zone America/Chicago --totals day -

- Right: a warning that `tzOffset -18000` doesn't fit `--zone`, as America/Denver and
  America/Halifax get. The feed says that standard time is UTC-5, and Chicago's is UTC-6. NOTES.md
  promises a warning if `--zone` "disagrees with a feed's settings".
- Seen: exit 0, and only "dstStartRule is missing, so --zone is used", just as for the right zone,
  America/New_York. Every local time is an hour early, so 512.25 Wh moves from 3 November to
  2 November. A January reading isn't warned of either, though its row shows `-06:00`.

**2. One download with two kinds of line ending conflicts with itself, if its title has two lines.**

    sed 's/12 Elm St/12 Elm St\nSpringfield/' examples/home.xml > a.xml
    sed 's/$/\r/' a.xml > b.xml
    tmp/main a.xml b.xml

- Right: four rows, a warning about repeats, and exit 0. XML 1.0 (section 2.11) reads CR LF and a
  lone CR as LF, so these are one document, and Python's parser agrees.
- Seen: no rows, exit 1, and eight errors that "their titles or services differ". `--prefer-later`
  doesn't help. Likewise, if a file's lines end in a lone CR, every row's `line` is 1.

**3. In a feed that's all on one line, messages don't say which readings they're about.**

    tr -d '\n' < examples/home.xml > a.xml
    sed 's/430000/1/; s/401500/2/' a.xml > b.xml
    tmp/main a.xml b.xml

- Right: errors that let the analyst find the two disputed hours. README.md says that errors tell
  "which readings or local times are missing".
- Seen: one error for each file, such as "a.xml:1: error: this reading conflicts with the one at
  b.xml:1 (2 readings left out)", with no meter and no time. The count and the table are right.
- Also, give such a feed New York's rules and 86400-second readings that start at 1678597200,
  1678680000, 1710046800 and 1710129600. Two are shortened, and NOTES.md gives each "its own
  warning". There's just one, with no count.

### For the owner to decide

README.md or NOTES.md names each of these gaps, but they could hurt. I tried each, and all exit 0.

With no message at all:

- **New addresses.** A second copy of home.xml with `MeterReading/2` for `MeterReading/1` doubles
  the day's usage, though its usage point, title, times and values are all the same.
- **A multiplier in another namespace** means no scaling. With `xmlns="http://naesb.org/espi/"` on
  that field alone, home.xml's 512.25 Wh is 512250 Wh.
- **A broken link beside a good one,** such as a block's `up` to `MeterReading/9/IntervalBlock` or
  a link to `ReadingType/9/`, though SPEC.md says that broken links are reported. A block's link to
  a UsagePoint other than its meter's is ignored too.
- **A block in base64** is missing from the table, beside a proper one. So is one that's given as
  `<content src="…">`, which no page mentions.
- **Reading quality.** A 0 that's marked as questionable is totaled like any other reading.
- **Older rules.** With today's US rules in the feed, 20 March 2006 is shown in summer time.

With only the usual warning that a reading was repeated or replaced:

- **Tiers.** 300 Wh in tier 1 and 300 Wh in tier 2, for one month and in separate blocks, give one
  row of 300.
- **Two customers,** or two phases, with the same addresses and title. `--prefer-later` replaces
  one's usage with the other's.
- **Two autumn hours with one stamp** become one, if they're equal and in separate blocks, or are
  replaced.

Two more that no page mentions:

- `--zone` refuses `UTC-6` for its reversed sign, but takes `CST-6`, `Etc/GMT-6` and
  `UTC-6CDT,M3.2.0,M11.1.0` as six hours ahead of UTC. That's right by POSIX, but is the same trap.
- `<value>1<b>2</b>3</value>` isn't valid ESPI, but is read as 13 with no message.
