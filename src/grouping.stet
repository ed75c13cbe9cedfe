// Says which group a record is in.
//
// A record's *spelling* is its grouping cells just as the file has them, in the file's order, each
// with the separator or line ending after it. It takes no work to find, and no spelling is the
// beginning of another. Quotes, line endings and blank lines can give a group several spellings, so
// once they've been counted they're merged by *name*.
import ./block { Block }
import ./syntax

// The columns from `start` up to `end`, whose cells lie side by side.
pub data Run { start: Size, end: Size }

pub type Grouping {
  separator: u8,
  pub readonly runs: List<Run>,
  order: List<Size>,  // which of a spelling's cells each of a name's is
}

// The columns can be in any order, and can repeat.
pub fn Grouping.new(columns: [Size], separator: u8) -> Grouping {
  var distinct = columns.sorted(), runs = List<Run>()
  distinct.dedup()
  for column in distinct {
    if edit runs.last() is some(run) and run.end == column {
      run.end += 1
    } else {
      runs.push(Run { start: column, end: column + 1 })
    }
  }

  order = columns.map(column => Size(distinct.partition_point(other => other < column)))
  Grouping { separator, runs, order }
}

// Replaces `spelling` with that of one of a block's records.
pub fn Grouping.spell(self, from: Block, record: Size, edit spelling: List<u8>) {
  spelling.clear()
  for run in @runs { spelling.extend(from.cells(record, run.start, run.end)) }
}

// Returns the spelling of a record that `syntax.cells` has split.
pub fn Grouping.spelling_of(self, cells: [[u8]]) -> List<u8> {
  var spelling = List<u8>()
  for run in @runs {
    for cell in cells[run.start..run.end] { spelling.extend(cell) }
  }

  spelling
}

// The values of a group's cells, packed into one list that sorts as they would. Each ends with the
// bytes 0 0, and a zero inside one is written as 0 1. Only this module packs or unpacks them.
pub type Name = List<u8>

const end_of_value: [u8] = [0, 0]

pub fn Grouping.name(self, spelling: [u8]) -> Name {
  has_first_column = @runs.first()?.start == 0
  text = if has_first_column { spelling.trim_start_chars(syntax.line_breaks) } else { spelling }
  cells = syntax.cells(text, @separator)
  var name = Name()
  name.reserve_exact(text.size + @order.size)
  for at in @order {
    syntax.value_in_pieces(cells[at], piece => {
      if piece.has(0) { name.extend(packed(piece)) } else { name.extend(piece) }
    })

    name.extend(end_of_value)
  }

  name
}

fn packed(bytes: [u8]) -> Name { bytes.replace([0], [0, 1]) }

// Returns the values that a name holds.
pub fn cells_of(name: Name) -> List<List<u8>> {
  var cells = name.split_bytes(end_of_value).map(cell => {
    if cell.has(0) { cell.replace([0, 1], [0]) } else { copy cell }
  })

  cells.pop()
  cells
}

// Matches the names that hold given values, each with or without a prefix. There may be millions of
// names, so it's packed as they are, and doesn't unpack them.
pub type Pattern { values: List<Name>, prefix: Name }

pub fn Pattern.new(values: [List<u8>], optional_prefix: [u8]) -> Pattern {
  Pattern {
    values: values.map(value => packed(value) + end_of_value),
    prefix: packed(optional_prefix),
  }
}

pub fn Pattern.matches(self, name: Name) -> Bool {
  var rest = name[..]
  for value in @values {
    after_prefix = rest.strip_prefix(@prefix) else rest
    rest = (rest.strip_prefix(value) else after_prefix.strip_prefix(value)) else return false
  }

  true
}
