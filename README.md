# Discharge Table Compiler

This program turns river gauges' ratings into lookup tables for field loggers. A rating gives the
discharge as a power law of the stage, in segments, and a logger can't evaluate powers. So each
logger gets a table with one whole number of litres per second for every millimetre of stage.

Every table has to keep four rules, and a rating that can't keep them is refused.
1. Entries never decrease as the stage rises. A small drop between two segments is levelled.
2. Every entry is within the *tolerance* of the curve: half a percent, or 1 L/s if that's more.
3. There's exactly one entry for each millimetre of the rated range.
4. Each segment's entries start at its declared breakpoint, and no sooner.

## From ratings to loggers' files

Build the program first, from the top of this project.

    stet build -o tmp/discharge

Write the ratings as a CSV file with a row for each segment. From `from_m` up to `to_m`, the
discharge in m³/s at a stage of h metres is `coefficient × (h − offset_m) ^ exponent`. Each segment
starts where its station's previous one ends.

    $ cat examples/ratings.csv
    station,from_m,to_m,coefficient,offset_m,exponent
    mill-weir,0.000,0.300,1.38,0,2.5
    mill-weir,0.300,0.900,2.147,0.2,1.5
    town-bridge,0.150,0.620,8.42,0.18,2.31
    town-bridge,0.620,2.400,11.07,0.3,1.904
    town-bridge,2.400,5.200,31.72,1.25,2.57

`export` saves a file for each station's logger, and reports any problem with its line number.

    $ tmp/discharge export examples/ratings.csv -o tmp/loggers
    station,file,crc32
    mill-weir,mill-weir.dtb,f4634f2e
    town-bridge,town-bridge.dtb,190361ea

`verify` checks each file against the ratings. Run it again whenever they change.

    $ tmp/discharge verify examples/ratings.csv tmp/loggers
    station,status
    mill-weir,ok
    town-bridge,ok

`show` prints the table in a file. These are the rows where the weir's second segment starts.

    $ tmp/discharge show tmp/loggers/mill-weir.dtb | sed -n '1p;301,303p'
    station,stage_mm,discharge_lps,starts_segment
    mill-weir,299,67,
    mill-weir,300,68,2
    mill-weir,301,69,

Before you load the loggers, look over the ratings for [what isn't noticed](#what-isnt-noticed).

## What's proved, and what's only tested

The proofs take Stet's libraries as given, and start from the segments as they were read. So they
can't tell if a slip has cost a station a row. "The curve" is the flow that the program works out in
floating point. It's only tested that this is the power law, to twelve digits.

These things are **proved**, for both compilers, with or without `--three-figures`.
- Only an accepted rating gets a table, and compiling it always ends without a panic.
- A rating whose segments join, and whose flows are within the limit, is refused only if no table
  with the figures asked for could keep the rules without the last billionth of the tolerance.
- Every table keeps rules 1, 3 and 4. Each entry comes from its own segment's curve, and is only
  moved to stay level with the one before it, or to let a later segment start within the tolerance.
- In a table of three figures, no entry has more than three significant figures.
- What `compile -o` saves, and what `show` prints, is the header and then each table once, in order,
  with a row for each entry. Listing can't panic, short of more text than any memory could hold.
- No two of `compile`'s tables have names that are the same, or that the program finds alike.
- Whatever `export` saves at a station's path has the layout below, with that station's name and
  whole table. The files' names that it works out differ by more than case, and fit in 200 bytes.
- A damaged file is never read as a table, any other is read as what it holds, and reading never
  panics. A good file that's cut short, or has any one byte changed, is damaged.
- A file is judged `ok` if it isn't damaged, has the station's name and keeps the four rules for
  its rating, and never otherwise. Here the tolerance is a trillionth wider, to allow for rounding.
- `verify` changes no file.

These are **proved on a condition that's only tested**.
- Rule 2 holds *if the powers are accurate*. That means that each curve rises, and that a compiler's
  entries start out within the tolerance, or within half a litre plus 0.011% if they're to be
  rounded. Then an exported file with a good name is `ok`, too, and from 1,000 up, rounding gives
  the three figures nearest the curve, before any levelling.
- The direct compiler's entries are as if every power were raised in full, *if its quick powers are
  within their margin, and rounding gives the nearest litre*.
- `compile` prints what it would save, *if each batch of tables passes between the cores unchanged*.
  That a batch is the next one is checked each time that one is printed.

The rest is **only tested**, mostly on generated files or against a slow model. That includes:
- reading each row as its own station's segment, skipping blank rows and spaces, and reporting each
  bad row and slip at the right line;
- which names are good, and which look alike;
- that a problem makes `compile` refuse the whole file, or `export` withhold just the right
  stations, and that `export` saves each of the others under the name worked out for it;
- that `verify` opens the right files and tells its other statuses apart, and the rows that it and
  `export` print;
- that `--three-figures` asks for those tables, and changes no entry under 1,000 at a drop;
- that the text reaches its output and never overwrites the ratings, and that a saved file is the
  old one or the whole new one, despite a kill, a power loss or a failing disk;
- that the cores never wait for each other forever;
- the command line, the exit codes and the bench.

`stet prove --thorough` checks the proofs, and `stet test --thorough --scripts` runs the tests.

## Reference

You don't need this part to get started. [NOTES.md](NOTES.md) has the finer rules.

### Commands

RATINGS is a CSV file, or `-` for standard input. Its blank rows are skipped.
- `compile RATINGS` prints every station's table as `show` does, or saves them with `-o FILE`. If
  there's any problem, it writes no table.
- `export RATINGS -o DIR` creates DIR if needed, replaces each station's file whole, and leaves
  other files alone. It *withholds* a station that has a bad row, a refused rating or a name that
  looks like another, or whose file's name is over 200 bytes or differs only in case from another's.
  That station keeps its old file, and the others are saved.
- `verify RATINGS DIR` calls a file `ok`, `stale`, `damaged` or `missing`, for each station that
  `export` would save without `--three-figures`. A `stale` file is whole, but isn't right for
  today's rating.
- `bench [RATINGS]` times both compilers, on made-up networks if there's no file. It calls the
  speedup worth it if it saves a tenth of the time to make the tables and their text.

`compile` and `export` take two more options.
- `--method incremental` advances each power by additions, and corrects it before it drifts by
  0.01%. The default, `direct`, raises it for every entry and rounds to the nearest litre. On one
  server, `incremental` saved 13% on large rivers, and was 15% slower on upland streams.
- `--three-figures` rounds discharges of 1,000 L/s or more to three significant figures, so 1,996.2
  reads 2000. It refuses a drop that no such entry can cross, as from 1,006 L/s to 1,004.

On four cores, 20,000 stations with 140 million entries take about 2 s to compile to a file, 6 s to
export and under 1 s to verify. `compile` uses up to eight cores, and `STET_CORES` can lower that.

The exit code is 1 for a refused rating, a withheld station or a file that isn't `ok`, 2 for a wrong
option or unreadable input, and 3 if the output can't be written.

### A logger's file

A file's name is its station's, with each byte other than an ASCII letter, digit, `-` or `_` written
as `%XX`, and then `.dtb`. It has these parts, with no padding. Numbers are 32 bits, little-endian,
and stages are signed millimetres.
1. The letters `DTB1`.
2. The lowest stage, the number of entries, the number of segments, and the name's length in bytes.
3. The entries.
4. Each segment's starting stage.
5. The station's name, in UTF-8.
6. The CRC-32 (as in zip) of all the bytes before it.

A file is *damaged* unless it has exactly that layout, the right checksum, a name and stages that a
rating could have, entries that never decrease, and segment starts that begin at the lowest stage,
rise, and stay below the top.

### Slips, and the limits of the rules on them

Two names *look alike* if they differ only in invisible characters, in how accents are composed, or
in the kind and number of spaces between words. Another case or alphabet makes another station.

A bad row whose station can't be told might be any station's top segment. So it stops everything:
the problems are reported, and no file is saved. These slips make such a row.
- **A mark for a name.** A name needs a letter or digit, of any script. One is enough, so `-do-` is
  a name.
- **Rows inside quotes.** CSV reads all that's between two bare ditto marks (`"`) as one cell. So a
  row is bad if two of its lines, split at every comma, have all five numbers in place, or if two
  are whole rows with a bare mark for a cell. Other stray quotes can still hide a row, if its
  numbers or those of the row that takes it in are mistyped, quoted or after a quoted comma.
- **A second header,** as joining two files leaves. That's any later row with the six columns'
  names, in any order. If it misspells one, or has it in another case, it's just a bad row. Rows
  that are added with no header are read in the first one's order.
- **A row that has shifted over its name.** That's a bad row whose name reads as a number, and is on
  no good row. If a word or another station's number lands in the name's place, the row counts as
  that station's bad row, and its real station can be cut short. That can also happen if numbers
  from a later column make it a good row.

### What isn't noticed

None of these gets a message of its own, so check for them by eye.
- **A misspelled name, or a word such as "ditto",** makes another station. If that row was the top
  or bottom segment, the real station gets a partial table.
- **Ratings that have lost their last rows or digits** are read as they stand.
- **An offset that's typed in millimetres** can give a table of zeros.
- **A removed or renamed station's file** stays in DIR, and `verify` doesn't list it. If only the
  name's case has changed, the two files can clash on a memory card.
- **A station that `--three-figures` withholds** keeps its unrounded file. `export` reports the
  station, but `verify` calls the file `ok`, since nothing in it says which figures it has.
