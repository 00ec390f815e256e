# Reviews

## 2027-01-07, at 3f9c1ae

One bug was found.

### Bug: two ditto marks for a station's name give its logger a partial table

The input is `ditto.csv`:

    station,from_m,to_m,coefficient,offset_m,exponent
    mill,0,0.002,100,0,1
    ",0.002,0.004,100,0,1
    ",0.004,0.006,100,0,1

**The right answer** is exit code 1, a message for line 3, and no table or saved file. No logger may
get a partial table (NOTES.md, rule 5), and a row that has no good name stops `export` altogether.
As CSV, this row's name is the rest of line 3, with its line break. One such mark is refused, as are
three, and two in a column of numbers.

**What it did,** with LF or CR LF:
- `compile ditto.csv` exited with 0 and no message. `mill` stopped at 2 mm, and not at 6. A second
  table, from 4 to 6 mm, was for a station called `,0.002,0.004,100,0,1`.
- `export ditto.csv -o DIR` exited with 0. It replaced a good `mill.dtb` of 7 entries with one of 3,
  and saved a file for the other "station".
- `verify ditto.csv DIR` then called both `ok`, and exited with 0.

### For the owner to decide

The first four are allowed by README.md or NOTES.md, but can leave a logger with a wrong table and
no warning.
1. **Ditto marks in an ignored column lose rows.** Add a `note` column, name `mill` on all three
   rows above, and give them the notes `gauged`, `"` and `"`. The last row becomes part of a note.
   So `mill` stops at 4 mm, `compile` and `export` exit with 0, and `verify` says `ok`. Should a
   cell be refused if one of its lines looks like a whole row?
2. **A misspelled name still cuts a station in two.** With `mill` and then `Mill`, `compile` makes
   two partial tables, though `export` withholds both. A ditto mark that a spreadsheet has saved,
   as `""""`, gets past both, as a station called `"`. Should there be a warning when one name's
   rating starts just where the previous row's ends?
3. **Ratings that are cut short can still be accepted,** since the last line needs no line break.
   `a,0,0.5,10,0,1.5` without its `.5` reads 5,000 L/s at the top, and not 3,536.
4. **`verify` doesn't mention a file whose station is no longer in the ratings.** It stays in DIR,
   and `verify` exits with 0.
5. **`--three-figures` refuses some small drops,** as NOTES.md's open question says. `export` then
   exits with 1, and keeps the station's old, unrounded file. `verify` calls that `ok`, so it can't
   show that every logger has been changed over.

### What else was tried, with no fault

- 8,400 random ratings against a separate model, by both methods, with and without
  `--three-figures`, through `compile`, `export` and `verify`. They had drops near the limit, flows
  near powers of ten, dry beds and extreme exponents. The refusals, tolerance, order, figures and
  text all agreed, over 5.4 million entries.
- 6,000 files with stray quotes, spaces and line breaks, by both readers. Byte-order marks, odd
  names and numbers, the same rows twice, and 1,500 altered logger's files with good checksums.
- A million segments, a 5 MB name, 16,000 columns, 80,000 bad rows, and `bench` on the widest range.
  Each took under 6 s. Exporting 40,000 stations took 22 s, in proportion to their number.
- Two exports at once with `verify` running, kills while saving, links, pipes, and a folder in a
  file's place. No file was left damaged.
