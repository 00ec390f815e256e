// Reads one row's cells as a station's name and a segment.
import csv
import unicode
import ./cells { parse_offset, parse_positive, parse_stage }
import ./columns { Column }
import ./curve { Curve, Positive, Stage }
import ./names
import ./problems { BadRow }
import ./rating { Segment }

pub type Row { cells: [Text], columns: [Column] } where cells.size == columns.size

// Fails unless it's clear which station the row belongs to.
pub fn Row.new(cells: [Text], columns: [Column]) -> Row {
  if cells.size != columns.size {
    fail BadRow { message: "{csv.ErrorKind.wrong_cell_count.message()}" }
  }

  row = Row { cells, columns }
  if names.unmet_rule(row.cell(:station)) is some(rule) {
    fail BadRow { message: "station has to be a name, with {rule}" }
  }

  row
}

pub fn Row.station(self) -> Str { @cell(:station) }

pub fn Row.segment(self) -> Segment {
  (from, to) = (@stage(:from_m), @stage(:to_m))
  if from >= to { fail BadRow { message: "to_m has to be above from_m" } }
  curve = Curve {
    coefficient: @positive(:coefficient),
    offset: parse_offset(@cell(:offset_m))
      else fail BadRow { message: "offset_m has to be a number from -10000 to 10000" },
    exponent: @positive(:exponent),
  }

  Segment { from, to, curve }
}

fn Row.stage(self, column: Column) -> Stage {
  if parse_stage(@cell(column)) is some(stage) { return stage }
  fail BadRow {
    message: "{column.name} has to be a number from -10000 to 10000, in whole millimetres",
  }
}

fn Row.positive(self, column: Column) -> Positive {
  if parse_positive(@cell(column)) is some(positive) { return positive }
  fail BadRow { message: "{column.name} has to be a number above 0" }
}

fn Row.cell(self, column: Column) -> Str {
  unicode.trim(@cells[@columns.find(column) else panic("the header has every column")])
}
