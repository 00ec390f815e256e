# Notes

## Open questions
- **Should two bare ditto marks be refused where the test for five numbers misses them?** It misses
  a row with a mistyped number, or with a name such as `"Usk, lower"`, whose comma moves the numbers
  along. The ticket accepts every other note of several lines, but its logger would get a partial
  table (rule 5). So for now a row is also bad if two of its lines are whole rows with a bare `"`
  for a cell.
- **What if a shifted row's number is also a station's name?** In a network with a station called
  `1`, a row that has lost its name and starts at 1 m looks just like a bad row of that station. For
  now it's taken as one, as the ticket says, so `export` reports it but still saves its real station
  without it. The other way is to stop everything at any bad row whose name is a number.

## Rules that must always hold
1. A higher stage never reads a lower discharge.
2. Every entry is within half a percent of the curve, or within one litre per second where the flow
   is small (under 200 L/s, where a litre is the wider of the two).
3. A table has exactly one entry for each millimetre of the rated range.
4. Each segment's entries start at its declared breakpoint, and no sooner.
5. A rating that can't keep these rules is refused, and no logger gets a wrong or partial table.
6. No two stations in the tables have names that look alike, as README.md defines it.
7. Adding or removing blank rows changes nothing but the line numbers in messages.
8. An exported file holds exactly its own station's whole table, as `compile` makes it, and `verify`
   calls it `ok`.
9. `verify` never calls a file `ok` if it breaks one of the first four rules.
10. A file that's cut short, or has any one byte changed, is `damaged`.
11. With `--three-figures`, no entry has more than three significant figures. The rules above hold
    with it too, and in rule 8 `compile` has the same options as `export`.
12. No logger gets a wrong or partial table from a ditto mark, a second header, or a row that has
    shifted over its name, within the limits that README.md gives.
13. Plain spaces around a cell don't change which lines are reported.

## Other rules
- The rated range includes its top millimetre: 0.100 m to 0.200 m has 101 entries.
- If a segment starts below the flow that an earlier one reached, the table stays level across the
  drop if it can do so within the tolerance (a drop of up to about 1%). A larger drop is refused.
- At a drop, the later segment's entries are held up to the level already reached. The earlier
  segment's last entries are lowered only if that isn't enough, and then as little as possible.
- A drop that would need the last billionth of the tolerance is refused, to allow for rounding.
- `--three-figures` rounds the curve's discharge, and not its whole litre, so 1,234.6 L/s reads
  1230. Above 1,000 L/s, the incremental compiler's drift makes no difference to an entry.
- With it, a drop is levelled in the same way, at an entry of three figures. If none is within the
  tolerance on both sides, `compile` refuses the rating and `export` withholds the station, with a
  message that names three figures as the cause. `verify` still lists that station.
- A jump upward at a breakpoint is accepted, whatever its size.
- The discharge is 0 at and below a segment's offset, so a rated range may start on a dry bed.
- Breakpoints have to be whole millimetres. Offsets are rounded to the nanometre, and the tolerance
  is from the offset as rounded. So `a,0,0.002,100,0.0009999996,0.1` reads 0 at 1 mm.
- Stages and offsets may be negative, and have to be within 10,000 m of the datum.
- Coefficients and exponents have to be above 0.
- A curve may reach 4,000,000 m³/s at most, so that every entry fits in 32 unsigned bits. A curve
  whose power alone is over 1e308 counts as too large, however small its coefficient.
- A station's segments have to be listed from the lowest up, but other stations' rows may come
  between them. Tables come out in the order that the stations first appear.
- Columns may be in any order, and other columns are ignored, as are spaces around a cell.
  That's any Unicode space, but outside a cell's quotes it has to be a plain space or a tab.
- A station's name can't have control characters, and its case matters. The letter or digit that it
  needs may be any of Unicode's letters and numerals, such as `川` or `Ⅳ`. But invisible letters
  don't count, and nor do modifier letters, since some are ditto marks, such as `ʺ` and `々`.
- Each bad row is reported, and one problem for each station whose rows are all readable. A gap
  isn't reported across a bad row whose station can't be told, since that row may fill it.
- Of names that look alike, each later spelling is reported once, at the line where it first
  appears, with the line of the earliest. Their stations' bad rows are reported too, but no gap or
  other problem of their ratings. A row with a bad number still counts as a spelling.
- A row is blank if all its cells are empty or only spaces, quoted or not, however many it has. It's
  skipped, before the header too, but counts for line numbers and can't fill a gap. Anything else
  in any cell, even a zero-width character in an ignored column, makes it not blank.
- Rows below a second header are still read in the first one's order, to report their problems.
- A header whose quotes have taken in rows is bad, as any other row would be.
- A line inside a quoted cell belongs to that cell. But in a file that isn't valid CSV, any line
  that would be a blank row by itself is taken as one.
- A file with no segments is refused, whatever blank rows it has.
- The tables can't go to the file that the ratings come from, by a name, a link or a redirection.
  Nor can what `export` and `verify` print. But the shell's `>` empties it before the program
  starts, and a pipe hides where it comes from.
- If `-o` is stopped by a signal, a hidden partial file stays beside the output until the next save.
- `export` withholds a station that has a bad row, a refused rating, a name that looks like another,
  or a file's name that's over 200 bytes with its `.dtb` or differs only in case from another
  station's. The other station counts even if it's withheld itself.
- A problem with a file's name is reported once, at the station's first line, after any other
  problem on that line. The other reasons to withhold a station get just `compile`'s messages.
- A bad row's station can't be told if the row isn't valid CSV, has the wrong number of cells, or
  has no good name. Nor can it if quotes have taken a comma and a line break into one of its
  numbers, since those may be another station's row, or if it has one of README.md's slips. Then
  `export` and `verify` only report the problems.
- A name reads as a number if it's written as a number's cell could be, such as `-0.5` or `1e3`. A
  good row only vouches for the same spelling, but does so even if its rating is refused.
- If every station is withheld, `export` and `verify` still print their header.
- `export` prints each row once its file is saved, so after an exit with 3 the files listed are new.
- `export` doesn't save through a symbolic link in DIR. It exits with 2 if the link leads to the
  name that RATINGS does, and otherwise with 3. No link that leads out of DIR can be read through,
  whether it's a station's file for `verify` or RATINGS for `export`, so that exits with 2.
- To `verify`, every file is `missing` if DIR is. A file that's there but can't be read exits with
  2, and no row is printed.
- `verify` accepts an entry that's exactly at the tolerance. So that rounding can't decide that, it
  allows a trillionth of the tolerance more.
- A name that a rating could have has no spaces at its ends. `show` accepts one of any length.
- If their reader goes away, `export`, `show` and `verify` exit with 3, and `compile` with 141.
