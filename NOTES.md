# Notes

## Open questions
- Should a link be followed into another file? Today it isn't. Unrelated downloads reuse addresses
  such as `ReadingType/1`, so a match between two files would be a guess.
- Is a ReadingType with no `powerOfTenMultiplier` an error? Today it means no scaling, since the
  standard makes that element optional.
- Which clock does a feed's daylight-saving rule name? Today it's the one on the wall just before
  the change, which makes the standard's own example match the law in the United States.

## Rules that must always hold
1. Each reading gets the unit and multiplier that its own links lead to, whatever order the entries
   come in.
2. Scaling is exact. No digit is ever rounded or dropped.
3. A broken or ambiguous link is reported, and never guessed at.
4. A clock change never loses or doubles an hour's usage, and I can tell the two autumn hours apart.
5. Overlapping downloads never make me count the same usage twice.
6. No reading goes missing without my being told.
