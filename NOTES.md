# Notes

## Rules that must always hold
1. A higher stage never reads a lower discharge.
2. Every entry is within half a percent of the curve, or within one litre per second where the flow
   is small (under 200 L/s, where a litre is the wider of the two).
3. A table has exactly one entry for each millimetre of the rated range.
4. Each segment's entries start at its declared breakpoint, and no sooner.
5. A rating that can't keep these rules is refused, and no logger gets a wrong or partial table.
6. No two stations in the tables have names that look alike, as README.md defines it.
7. Adding or removing blank rows changes nothing but the line numbers in messages.
8. An exported file holds exactly its own station's whole table, as `compile` makes it, and `verify`
   calls it `ok`.
9. `verify` never calls a file `ok` if it breaks one of the first four rules.
10. A file that's cut short, or has any one byte changed, is `damaged`.
11. With `--three-figures`, no entry has more than three significant figures. The rules above hold
    with it too, and in rule 8 `compile` has the same options as `export`.
12. No logger gets a wrong or partial table from a ditto mark, a second header, or a row that has
    shifted over its name, within the limits that README.md gives.
13. Plain spaces around a cell don't change which lines are reported.

## Other rules

### Ratings and tables
- A rated range includes its top millimetre: 0.100 m to 0.200 m has 101 entries.
- Stages and offsets may be negative, and have to be within 10,000 m of the datum. Breakpoints have
  to be whole millimetres. Offsets are rounded to the nanometre, so `a,0,0.002,100,0.0009999996,0.1`
  reads 0 at 1 mm.
- Coefficients and exponents have to be above 0. A curve may reach 4,000,000 m³/s at most, and is
  also too large if its power alone is over 1e308.
- The discharge is 0 at and below a segment's offset, so a rated range may start on a dry bed.
- At a breakpoint, any jump upward is accepted, and a drop of up to about 1% is levelled. The later
  segment's entries are held up to the level already reached. The earlier one's are lowered only if
  that isn't enough, and then as little as possible. With `--three-figures` the level has three
  figures, and a refusal says so if they're the cause.
- `--three-figures` rounds the curve's discharge, and not its whole litre, so 1,234.6 L/s reads 1230
  by either method. One that's exactly halfway may go either way.

### Reading the ratings
- Columns may be in any order, and other columns are ignored, as are spaces around a cell. That's
  any Unicode space, but outside a cell's quotes it has to be a plain space or a tab.
- A station's segments are listed from the lowest up, but other stations' rows may come between
  them. Tables come out in the order that the stations first appear. A file with no segments is
  refused.
- A row is blank if its cells, however many, are all empty or only spaces, quoted or not. Anything
  else, even a zero-width character in an ignored column, makes it not blank. A line inside a quoted
  cell belongs to that cell, unless it would be a blank row by itself and the file isn't valid CSV.
- A name has no control characters, and no spaces at its ends. The letter or digit that it needs may
  be any of Unicode's, such as `川` or `Ⅳ`, but not an invisible letter, or a modifier letter such as
  the ditto marks `ʺ` and `々`. `show` accepts a name of any length.
- To tell if names look alike, Unicode's Default_Ignorable_Code_Point characters are dropped, the
  rest is composed (NFC), and each run of Unicode spaces is one plain space, with none at the ends.
  A name that's spelled one way is printed that way.

### What's reported
- Each bad row is reported, at its first line. So is one problem with each station's rating, unless
  the station has a bad row or a name that looks like another.
- A bad row's station can't be told in two cases, which both stop everything. They differ in whether
  a gap is reported between the rows of a station on either side.
  - The row may be any station's. It isn't valid CSV, has the wrong number of cells, has no good
    name, or has one of README.md's slips. It may fill the gap, which isn't reported.
  - The row names its station, but quotes have taken a comma and a line break into one of the six
    columns, so it may hide part of another station's row. The gap is reported.
- A shifted row's name reads as a number if it could be a number's cell, such as `-0.5` or `1e3`. A
  good row vouches only for the same spelling, but does so even if its rating is refused.
- A header whose quotes have taken in rows is bad, as any other row would be.
- A second header may have a byte-order mark. The rows below it are read in the first one's order,
  to report their problems.
- Of names that look alike, each later spelling is reported once, at the line where it first
  appears, with the line of the earliest. A row with a bad number counts as a spelling.
- A problem with a file's name is reported once, at the station's first line, after any other
  problem on that line. A station that's withheld already can clash with another too.

### Files and output
- The tables can't go to the file that the ratings come from, by a name, a link or a redirection.
  Nor can what `export` and `verify` print. But the shell's `>` empties it before the program
  starts, and a pipe hides where it comes from.
- If `-o` is stopped by a signal, a hidden partial file stays beside the output until the next save.
- `export` prints each row once its file is saved, so after an exit with 3 the files listed are new.
  It and `verify` print their header even if every station is withheld.
- `export` doesn't save through a symbolic link in DIR. It exits with 2 if the link leads to the
  name that RATINGS does, and otherwise with 3. No link that leads out of DIR can be read through,
  whether it's a station's file for `verify` or RATINGS for `export`, so that exits with 2.
- To `verify`, every file is `missing` if DIR is. A file that's there but can't be read exits with
  2, and no row is printed.
- `bench` leaves out the time to read the ratings, and the disk's.
- If their reader goes away, `export`, `show` and `verify` exit with 3, and `compile` with 141.
