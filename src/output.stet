// Writes CSV with the input's separator, line ending and byte-order mark.
import io
import ./plan { Stratum }
import ./source { Header }

// Writes a row for each group, with its size and what's taken from it.
pub fn write_plan(
  header: Header,
  columns: [Size],
  strata: [Stratum],
  add: fn([u8]) fails io.Error,
) {
  separator = header.layout.separator
  var row = start_of_file(header)
  for column in columns {
    add_cell(edit row, header.names[column].replace("\"", "\"\""), separator)
  }

  row.extend(["records", "sample", "reserves"].join("{Char(separator)}"))
  row.extend(header.line_ending)
  add(row)

  for stratum in strata {
    row.clear()
    for cell in stratum.name { add_cell(edit row, cell, separator) }
    counts = [stratum.demand.size, stratum.demand.quota, stratum.demand.reserves]
    row.extend(counts.map(count => "{count}").join("{Char(separator)}"))
    row.extend(header.line_ending)
    add(row)
  }
}

fn start_of_file(header: Header) -> List<u8> {
  if header.has_byte_order_mark { source.byte_order_mark } else { [] }
}

// Adds a cell whose quotes are already doubled, and a separator.
fn add_cell(edit row: List<u8>, cell: [u8], separator: u8) {
  needs_quotes = cell.any(byte => byte == separator or byte is '"' | '\r' | '\n')
  if needs_quotes { row.push('"') }
  row.extend(cell)
  if needs_quotes { row.push('"') }
  row.push(separator)
}
