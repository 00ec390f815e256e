# Discharge Table Compiler

Compiles river gauges' segmented power-law ratings into lookup tables for field loggers, with one
integer discharge, in litres per second, for every millimetre of stage.

    stet build -o tmp/discharge
    tmp/discharge compile examples/ratings.csv
    tmp/discharge compile examples/ratings.csv --method incremental -o tmp/tables.csv
    tmp/discharge bench
    tmp/discharge bench examples/ratings.csv

## Ratings in, tables out

The input is a CSV file, or `-` for standard input, with a row for each segment of one station or
of a whole network. From `from_m` up to `to_m`, the discharge in m³/s at a stage of h metres is
`coefficient × (h − offset_m) ^ exponent`. Each segment starts where its station's previous one ends.

    station,from_m,to_m,coefficient,offset_m,exponent
    mill-weir,0.000,0.300,1.38,0,2.5
    mill-weir,0.300,0.900,2.147,0.2,1.5

The output has each station's table in turn. The last column has a segment's number where it starts.

    station,stage_mm,discharge_lps,starts_segment
    mill-weir,0,0,1
    ...
    mill-weir,299,67,
    mill-weir,300,68,2
    mill-weir,301,69,

If a segment starts a little below the flow that came before, the table stays level across the
drop. If that can't be done within the tolerance, the rating is refused. Problems are reported by
line, and if there's any, no table is written. [NOTES.md](NOTES.md) has the details.

The exit code is 1 for a refused rating, 2 for a wrong option or unreadable input, and 3 if the
tables can't be written.

## The two compilers

- `--method direct`, the default, raises the power for every entry, and rounds to the nearest litre.
  It works to twelve digits, and goes to full precision only if those leave the litre in doubt.
- `--method incremental` advances it by additions, eight entries side by side, and raises it afresh
  before it has drifted by 0.01%. So its entries can differ slightly from the direct one's.

`bench` times both on three made-up networks of 200 stations, or on your file. It times the tables
alone and with their CSV text, leaving out reading the ratings and the disk, and calls the speedup
worth it if it saves a tenth of the second figure. On one core of an x86-64 server with AVX-512, the
incremental compiler saved about 13% on large rivers and 5% on lowland ones, and was about 15%
slower on upland streams. For a network of a million entries, both take about 2.5 ms.

## Speed

`compile` uses up to eight cores, and `STET_CORES` can lower that. These times are for the national
network that test/national.awk makes, of 20,000 stations and 140 million entries, on four cores of
that server. They're about the same by either method, and it takes 11 MB of memory.

| The 3.6 GB of tables go to | Time | Most of which is |
|-|-|-|
| /dev/null | 0.14 s | compiling and listing |
| a pipe, or a file by `>` | 1.3 to 1.7 s | the system's copying |
| a file by `-o`, which syncs it | 2.0 s | the disk |

## What's proved, and what's tested

Proved of every table that either compiler returns:
- Entries never decrease as the stage rises.
- There's exactly one entry for each millimetre of the rated range.
- Each segment is marked as starting at its declared breakpoint.

Only tested:
- Every entry is within half a percent, or one litre per second, of its own segment's curve, so
  that no segment's entries start early. Tests compare both compilers with a slow model on generated
  ratings, and the built program with awk's powers on millions of entries.
- A rating's joins and flows are refused only if no table could keep the rules.
- The direct compiler's entries are the same as if every power were raised in full.
- Reading the ratings, writing the CSV in order from several cores, and the bench. Tests compare the
  quick reader and writer with plain ones, and the national network's tables with their checksums.
- `-o` leaves the old file or the whole new one, despite a kill, a power loss or a failing disk.
