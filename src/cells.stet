// Reads the number in a cell.
import unicode
import ./curve { Offset, Positive, Stage }

pub type Metres = Decimal(3)
type FineMetres = Decimal(9)

// A breakpoint between two millimetres is refused, since rounding would move it.
pub fn parse_stage(text: Str) -> Stage? { Stage.of((try Metres.read(text)).units) }

pub fn parse_positive(text: Str) -> Positive? { Positive.of(try text.to_float()) }

// A fitted offset may have any number of digits, so this rounds it to the nanometre.
pub fn parse_offset(text: Str) -> Offset? {
  metres = try FineMetres.from_float(try text.to_float(), :half_even)
  Offset.of(metres.units)
}

// Returns true for any number, even one that no column would accept.
pub fn is_number(cell: Str) -> Bool { unicode.trim(cell).to_float() is not none }
