// Tells from a file's header what each of its columns holds.
import unicode
import ./csv_rows { rows_of }
import ./problems { BadRow }

pub type Column = station | from_m | to_m | coefficient | offset_m | exponent | other

const needed_columns: List<Column> = Column.all.filter(column => column is not :other)

// Returns what each column holds. Only those that are ignored may share a name.
pub fn read_header(names: [Text]) -> List<Column> {
  claim if succeeds { result.size == names.size and not result.is_empty() }

  columns = names.map(name => column_named(name))
  if needed_columns.any(column => columns.count(each => each == column) > 1) {
    fail BadRow { message: "two columns have the same name" }
  }

  missing = needed_columns.filter(column => not columns.has(column)).map(column => column.name)
  if not missing.is_empty() {
    fail BadRow { message: "the header lacks {missing.join(", ")}" }
  }

  columns
}

// Returns true if this row, read as the start of a file, has a cell for each column's name.
pub fn has_column_names(source: Str) -> Bool {
  // Most rows needn't be parsed to tell.
  needed_columns.all(column => source.contains(column.name))
    and rows_of(source) is some([names])
    and needed_columns.all(column => names.any(name => column_named(name) == column))
}

fn column_named(name: Str) -> Column { Column.from_name(unicode.trim(name)) else :other }
