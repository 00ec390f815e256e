# Discharge Table Compiler

Compiles river gauges' segmented power-law ratings into lookup tables for field loggers, with one
integer discharge, in litres per second, for every millimetre of stage.

    stet build -o tmp/discharge
    tmp/discharge compile examples/ratings.csv
    tmp/discharge compile examples/ratings.csv --method incremental -o tmp/tables.csv
    tmp/discharge compile examples/ratings.csv --three-figures
    tmp/discharge export examples/ratings.csv -o tmp/loggers
    tmp/discharge show tmp/loggers/mill-weir.dtb
    tmp/discharge verify examples/ratings.csv tmp/loggers
    tmp/discharge bench
    tmp/discharge bench examples/ratings.csv

## Ratings in, tables out

The input is a CSV file, or `-` for standard input, with a row for each segment of one station or of
a whole network. From `from_m` up to `to_m`, the discharge in m³/s at a stage of h metres is
`coefficient × (h − offset_m) ^ exponent`. Each segment starts where its station's previous one
ends. Blank rows, such as a spreadsheet's `,,,,,`, are skipped.

    station,from_m,to_m,coefficient,offset_m,exponent
    mill-weir,0.000,0.300,1.38,0,2.5
    mill-weir,0.300,0.900,2.147,0.2,1.5

The output has each station's table in turn. The last column has a segment's number where it starts.

    station,stage_mm,discharge_lps,starts_segment
    mill-weir,0,0,1
    ...
    mill-weir,299,67,
    mill-weir,300,68,2
    mill-weir,301,69,

If a segment starts a little below the flow that came before, the table stays level across the
drop. If that can't be done within the tolerance, the rating is refused. Problems are reported by
line, and if there's any, `compile` writes no table. [NOTES.md](NOTES.md) has the details.

A file is also refused if two names *look alike*, since that would cut a station into two partial
tables. They do if they differ, but are the same once invisible characters are dropped (Unicode's
Default_Ignorable_Code_Point), accents are composed (NFC), and each run of Unicode spaces is one
plain space, with none at the ends. That's the limit: another case, a misspelling or a letter from
another alphabet still makes another station. A name that's spelled one way is printed that way.

The exit code is 1 for a refused rating, a withheld station or a file that isn't right, 2 for a
wrong option or unreadable input, and 3 if the output can't be written.

## Slips that stop everything

These make a row bad, and its station can't be told. So `compile`, `export` and `verify` only report
the problems, and no file is saved or replaced.
- **A mark for a name.** A name needs at least one letter or digit, of any script. A logger's file
  whose name has none is damaged. One is enough, so `-do-` is a name.
- **Rows inside quotes.** CSV reads all that's between two bare ditto marks (`"`) as one cell. So a
  row that spans several lines is bad if two or more of them, each split at every comma, have a
  number in all five numbers' columns. It's also bad if two of them each have a bare mark for a
  cell, and are otherwise whole rows. It's reported at its first line. Other notes of several lines
  are accepted, so other stray quotes can still hide a row if its numbers, or those of the row that
  takes it in, are mistyped, are quoted or come after a quoted comma.
- **A second header,** as joining two files leaves, since the rows below it may have their columns
  in another order. That's any later row that has the six columns' names, in any order, with or
  without a byte-order mark. A row that misspells one of them, or has it in another case, is just a
  bad row. Rows that are added with no header are read by the first one's order.
- **A row that has lost its name,** as when a spreadsheet shifts the cells left. That's a bad row
  whose name reads as a number, and is on no good row. Numbers such as `39001` are still good names,
  and any other bad row withholds just the station that it names. So a shifted row can still cut its
  station short if what takes the name's place is a word or another station's number, or if numbers
  from a later column make it a good row.

## What isn't noticed

None of these gets a message of its own, so check for them by eye.
- **A misspelled name, or a word such as "ditto",** makes another station. If that row was the top
  or bottom segment, the real station gets a partial table.
- **Ratings that are cut short.** A file that has lost its last rows, or the last digits of its last
  number, is read as it stands.
- **Ratings that never flow.** An offset that's typed in millimetres can give a table of zeros.
- **A file left in DIR by a removed or renamed station.** `export` leaves it, and `verify` doesn't
  list it. If only the name's case has changed, the two files can clash on a memory card.
- **An unrounded file kept by a station that `--three-figures` withholds.** `export` reports the
  station, but `verify` calls its old file `ok`, since it doesn't look at the figures.

## Three significant figures

`--three-figures` makes `compile` and `export` round each discharge to three significant figures,
still in whole litres per second, by either method. So 1,996.2 L/s reads 2000, and 1,234,567 reads
1230000. Entries under 1,000 don't change, and a discharge that's exactly halfway may go either way.

The tables still never decrease, and stay within the tolerance. So a rating is refused if it has a
drop that no entry of three figures can cross, such as from 1,006 L/s to 1,004, even though it's
accepted without the option. Nothing in a logger's file says that the option was used, and `show`,
`verify` and `bench` don't take it.

## A file for each logger

`export RATINGS -o DIR` saves each station's table as a file in DIR, which it creates if needed, and
prints `station,file,crc32` for each. It takes `-`, `--method` and `--three-figures` as `compile`
does. Each file is replaced whole or not at all, and other files are left alone. A file's name is
the station's, with each byte other than an ASCII letter, digit, `-` or `_` written as `%XX`, and
then `.dtb`.

A file has these parts, with no padding. Numbers are 32 bits, little-endian, and stages are signed
millimetres.
1. The letters `DTB1`.
2. The lowest stage, the number of entries, the number of segments, and the name's length in bytes.
3. The entries.
4. Each segment's starting stage.
5. The station's name, in UTF-8.
6. The CRC-32 (as in zip) of all the bytes before it.

A station is *withheld* if it has a bad row, a refused rating or a name that looks like another, or
if its file's name is over 200 bytes or differs only in case from another's. Its old file is
untouched, and the others are still saved. But nothing is saved if a bad row's station can't be
told, since that row might be any station's top segment.

`show FILE` prints a file's table as `compile` prints that station alone. A file is *damaged* unless
it has exactly that layout, the right checksum, a name and stages that a rating could have, entries
that never decrease, and segment starts that begin at the lowest stage, rise, and stay below the
top.

`verify RATINGS DIR` prints `station,status` for each station that `export` would save without
`--three-figures`, and changes no file. It exits with 0 only if no station is withheld and every
file is `ok`.

| Status | The station's file |
|-|-|
| `ok` | has its name, range and breakpoints, and every entry is within the tolerance of today's curve |
| `stale` | isn't damaged, but isn't `ok` |
| `damaged` | is damaged, as above |
| `missing` | isn't there |

## The two compilers

- `--method direct`, the default, raises the power for every entry, and rounds to the nearest litre.
  It works to twelve digits, and goes to full precision only if those leave the litre in doubt.
- `--method incremental` advances it by additions, eight entries side by side, and raises it afresh
  before it has drifted by 0.01%. So its entries can differ slightly from the direct one's.

`bench` times both on three made-up networks of 200 stations, or on your file. It times the tables
alone and with their CSV text, leaving out reading the ratings and the disk, and calls the speedup
worth it if it saves a tenth of the second figure. On one core of an x86-64 server with AVX-512, the
incremental compiler saved about 13% on large rivers and 5% on lowland ones, and was about 15%
slower on upland streams. For a network of a million entries, both take about 2.5 ms.

## Speed

`compile` uses up to eight cores, and `STET_CORES` can lower that. These times are for the national
network that test/national.awk makes, of 20,000 stations and 140 million entries, on four cores of
that server. They're about the same by either method, and it takes 11 MB of memory.

| The 3.6 GB of tables go to | Time | Most of which is |
|-|-|-|
| /dev/null | 0.14 s | compiling and listing |
| a pipe, or a file by `>` | 1.3 to 1.7 s | the system's copying |
| a file by `-o`, which syncs it | 2.0 s | the disk |

`--three-figures` makes the first of those about four times as long, and hardly changes the second.

`export` takes about 6 s for that network, most of it in syncing 20,000 files, and `verify` under 1
s.

## What's proved, and what's tested

A table has to keep *four rules*:
1. Entries never decrease as the stage rises.
2. Every entry is within the *tolerance* of the curve: half a percent, or one litre per second if
   that's more.
3. There's exactly one entry for each millimetre of the rated range.
4. Each segment's entries start at its declared breakpoint, and no sooner.

The second is only partly proved, as set out below. Here "the curve" is the flow that `Curve.flow`
works out in floating point, from the offset rounded to the nanometre. That this is the power law,
to twelve digits, is only tested.

The proofs take Stet's own libraries as given, and start from the segments as they were read. So
they can't tell if a stray quote or a misspelled name has cost a station one of its segments.

**Proved** of the ratings:
- A rating whose segments join, and whose flows are within the limit, is refused only if no table
  could keep the four rules without the last billionth of the tolerance. With `--three-figures`,
  that's no table of three figures.
- Only an accepted rating gets a table.
- No two of the tables that `compile` writes have names that are the same or look alike. That the
  program's idea of looking alike is the one described above is only tested.

**Proved** of the tables, by either compiler:
- Compiling an accepted rating always ends with a table, and never panics.
- Entries never decrease as the stage rises.
- There's exactly one entry for each millimetre of the rated range.
- In a table of three figures, no entry has more than three significant figures, even at a drop.
- Each segment is marked as starting at its declared breakpoint. From there on, and no sooner, its
  entries are what the compiler makes of that segment's curve, with any rounding to three figures.
  An entry is only moved from that to stay level with the one before it, or to let a later segment
  start within the tolerance.

**Proved** of the text:
- What `compile -o` saves is the header, and then each station's table once, in order.
- A table's text has one row for each entry, in order, with the station's name, the stage, the entry
  and any segment's number. There's nothing else in it.
- What `show` prints is the header, and then its file's table, in the same form.
- Listing a table never panics, unless it has more text than any memory could hold.

**Proved** of the loggers' files:
- Whatever `export` saves at a station's path has exactly the layout above, with that station's name
  and the whole table that the compiler makes of its rating.
- The file names that it works out for those stations all differ, and by more than case. None is
  over 200 bytes.
- A damaged file is never read as a table, and any other is read as the name and table that it
  holds. Reading never panics. Which names a rating could have is only tested.
- A good file that's cut short, or has any one byte changed, is damaged.
- A file is judged `ok` if it isn't damaged, has the station's name, and keeps the four rules for
  its rating, and never otherwise. Here the tolerance is a trillionth wider, so that rounding can't
  fail an entry that's exactly at it.
- `verify` changes no file.

**Partly proved: the tolerance.** It's only tested that the powers are accurate, since that's beyond
the prover. *Accurate* means that each curve rises, and that the entries which a compiler first
works out, with any drift, are within the tolerance. Those that go on to be rounded to three figures
have to be within half a litre plus 0.011%. Tests try both compilers on segments from all over the
accepted ranges. If the powers are accurate, it's proved that:
- Every entry stays within the tolerance of its own segment's curve, even where it's rounded to
  three figures or the table is levelled across a drop.
- From 1,000 up, rounding to three figures gives the entry that's nearest the curve, before any
  levelling.
- An exported file is `ok`, if its station has a name that a rating could have.

**Proved on other conditions, which are only tested:**
- The direct compiler's entries are the same as if every power were raised in full. *The condition*
  is that each twelve-digit power is within its margin of the full one, and that rounding a flow
  gives the nearest litre. Tests check that on each entry, and compare the two results as well.
- `compile` prints the same text that it would save with `-o`. *The condition* is that each batch of
  tables reaches the core that prints it just as another core prepared it. A simulation tests that,
  with the cores taking turns in many orders.

**Checked as it runs:** before a batch of tables is printed, that it's the next one.

**Only tested:**
- That each row of the file is read as the segment that it spells and given to its station, that no
  station is left out, and that each bad row is reported. Tests compare the quick reader with the
  plain one, on good and damaged files, on every short cell of digits, signs and points, and on the
  national network. Of the quick reader, it's proved only that it takes one segment from each line
  that it passes, and that packing them loses none.
- That a bad row, a refused rating or names that look alike make `compile` refuse the whole file.
- That names are only refused if they do look alike, and which lines are reported for them.
- That blank rows change nothing but the line numbers, in good and damaged files, and that plain
  spaces around cells don't change which lines are reported.
- That ditto marks, a second header and a shifted row stop everything, and that other names, notes
  and bad rows don't. Tests make those slips in generated files, and in the national network.
- That the text reaches the file or standard output. The proofs stop just before it's written.
- That `export` withholds just the right stations, including both of two that look alike, and the
  lines reported for them. That it saves each of the others under the name worked out for it.
- That `verify` opens the right file for each station, and tells `stale`, `damaged` and `missing`
  apart. The rows that it and `export` print.
- That `--three-figures` is what asks for a table of three figures, in `compile` and `export` alike,
  and that it changes no entry under 1,000 at a drop.
- That the cores never wait for each other forever.
- That `-o` leaves the old file or the whole new one, despite a kill, a power loss or a failing
  disk, for `compile` and for `export`.
- That the tables are never written over the ratings.
- The command line, the exit codes and the bench.

Tests also run the whole program on generated networks against a slow model of the rules, and the
built one against awk's powers on millions of entries and the national network's checksums.
