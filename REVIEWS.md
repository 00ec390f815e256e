# Reviews

The bugs below have since been fixed, and the owner has settled the questions. README.md has the
rules, and what still isn't noticed.

## 2027-01-07, at 3f9c1ae

One bug was found.

### Bug: two ditto marks for a station's name give its logger a partial table

The input is `ditto.csv`:

    station,from_m,to_m,coefficient,offset_m,exponent
    mill,0,0.002,100,0,1
    ",0.002,0.004,100,0,1
    ",0.004,0.006,100,0,1

**The right answer** is exit code 1, a message for line 3, and no table or saved file. No logger may
get a partial table (NOTES.md, rule 5), and a row that has no good name stops `export` altogether.
As CSV, this row's name is the rest of line 3, with its line break. One such mark is refused, as are
three, and two in a column of numbers.

**What it did,** with LF or CR LF:
- `compile ditto.csv` exited with 0 and no message. `mill` stopped at 2 mm, and not at 6. A second
  table, from 4 to 6 mm, was for a station called `,0.002,0.004,100,0,1`.
- `export ditto.csv -o DIR` exited with 0. It replaced a good `mill.dtb` of 7 entries with one of 3,
  and saved a file for the other "station".
- `verify ditto.csv DIR` then called both `ok`, and exited with 0.

### For the owner to decide

The first four are allowed by README.md or NOTES.md, but can leave a logger with a wrong table and
no warning.
1. **Ditto marks in an ignored column lose rows.** Add a `note` column, name `mill` on all three
   rows above, and give them the notes `gauged`, `"` and `"`. The last row becomes part of a note.
   So `mill` stops at 4 mm, `compile` and `export` exit with 0, and `verify` says `ok`. Should a
   cell be refused if one of its lines looks like a whole row?
2. **A misspelled name still cuts a station in two.** With `mill` and then `Mill`, `compile` makes
   two partial tables, though `export` withholds both. A ditto mark that a spreadsheet has saved,
   as `""""`, gets past both, as a station called `"`. Should there be a warning when one name's
   rating starts just where the previous row's ends?
3. **Ratings that are cut short can still be accepted,** since the last line needs no line break.
   `a,0,0.5,10,0,1.5` without its `.5` reads 5,000 L/s at the top, and not 3,536.
4. **`verify` doesn't mention a file whose station is no longer in the ratings.** It stays in DIR,
   and `verify` exits with 0.
5. **`--three-figures` refuses some small drops,** as NOTES.md's open question says. `export` then
   exits with 1, and keeps the station's old, unrounded file. `verify` calls that `ok`, so it can't
   show that every logger has been changed over.

### What else was tried, with no fault

- 8,400 random ratings against a separate model, by both methods, with and without
  `--three-figures`, through `compile`, `export` and `verify`. They had drops near the limit, flows
  near powers of ten, dry beds and extreme exponents. The refusals, tolerance, order, figures and
  text all agreed, over 5.4 million entries.
- 6,000 files with stray quotes, spaces and line breaks, by both readers. Byte-order marks, odd
  names and numbers, the same rows twice, and 1,500 altered logger's files with good checksums.
- A million segments, a 5 MB name, 16,000 columns, 80,000 bad rows, and `bench` on the widest range.
  Each took under 6 s. Exporting 40,000 stations took 22 s, in proportion to their number.
- Two exports at once with `verify` running, kills while saving, links, pipes, and a folder in a
  file's place. No file was left damaged.

## 2027-01-07, a second review, at 8884650

Two more bugs were found. The one above is still there.

### Bug: joining two good files makes `export` give a logger a wrong table

Each of these files is accepted alone, since columns may be in any order. The input is
`cat a.csv b.csv > joined.csv`:

    station,from_m,to_m,coefficient,offset_m,exponent
    ford,0,0.002,100,0,1
    station,from_m,to_m,coefficient,exponent,offset_m
    mill,0.3,0.9,2.147,1.5,0.2

**The right answer** is exit code 1, a message for line 3, and `mill.dtb` left as it was. No logger
may get a wrong table (NOTES.md, rule 5). Line 3 is a header and not any station's row, and it says
that `mill`'s exponent is 1.5 and its offset 0.2.

**What it did,** after `export b.csv -o DIR` had saved a `mill.dtb` that runs from 68 to 1,257 L/s:
- `export joined.csv -o DIR` replaced that file with one whose 601 entries are all 0, and listed it
  as saved. It exited with 1, but its only message was `joined.csv:3: from_m has to be a number…`.
  That reads as if one row was left out and the saved files are good.
- `verify joined.csv DIR` gave the same message and exit code, and called `mill` `ok`.

`compile` refuses the file, as it should.

### Small bug: after a quote that isn't closed, a good row is reported as bad

The input is `quote.csv`, with a space before each note:

    station,from_m,to_m,coefficient,offset_m,exponent,note
    mill,0,0.002,100,0,1, "weir
    ford,0,0.002,100,0,1, "riffle"

**The right answer** is one message, for line 2. Spaces around a cell are ignored (NOTES.md), and
without those two spaces there's just that message. Line 3 is accepted once line 2 is mended or
removed.

**What it did:** `compile` and `export` also said `quote.csv:3: an unquoted cell contains a quote`.
With 500 rows that have no quotes in between, `compile` blamed line 503. The exit code is right, and
no table is harmed.

### For the owner to decide

README.md or NOTES.md allows each of these, but they can leave a logger with a wrong table.
1. **A bad row that has lost its name can still cut a station short.** After `mill,0,0.002,100,0,1`,
   put `0.002,0.004,100,0,1,`, as a spreadsheet leaves it when the name is deleted and the cells
   shift left. That counts as a bad row of a station called `0.002`. So `export` reports it and exits
   with 1, but replaces `mill.dtb` with one that stops at 2 mm, which `verify` calls `ok`. Should a
   bad row stop `export` if its name is on no good row?
2. **A rating that never flows is accepted.** `mill,0.3,0.9,2.147,200,1.5` has its offset in
   millimetres by mistake. All 601 entries are 0, and `export` and `verify` exit with 0 and no
   message. Should a rating be refused if it's still dry at its top?
3. **Names that differ only in case are caught only within one run.** Export `Mill`, rename it
   `mill`, and export again. DIR then has the old `Mill.dtb` and the new `mill.dtb`, and `verify`
   exits with 0. On a memory card, either could replace the other.

### What else was tried, with no fault

- 8,000 files with up to two known bad rows, among notes of several lines, quoted cells and up to
  18,000 good rows. Apart from the small bug, just the right lines were reported. Adding blank rows
  to 10,000 more files, good and damaged, changed only the line numbers.
- Decimal commas and other odd numbers, lone CRs, and names with invisible or right-to-left
  characters. The national network sorted by stage, with a stray quote on every row, and with a
  million blank rows, each in about a second or less.
- The national network against the build from before `--three-figures`. Without the option, both
  methods give the same bytes in the same time.
- `bench` on that network and on very uneven ones, in different orders. Its times are near those of
  `compile` on one core.
- 800 runs on one to eight threads, non-blocking pipes, closed streams, a full output, a limit on
  file size, and odd paths for DIR and `-o`.
