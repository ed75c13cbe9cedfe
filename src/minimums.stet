// What `--minimum` asks for, and which groups it applies to.
import system
import ./census { Group }
import ./grouping { Name }

// One of a group's cells. `column` is its place among the `--by` columns.
pub data Cell { column: Size, value: List<u8> }

// With no cell, it applies to every group.
pub data Minimum { count: Size, cell: Cell? = none }

pub type Mistake = wrong_form | not_grouped_by(Text)

// Reads N or N:COLUMN=VALUE, given the names of the `--by` columns.
pub fn parse(text: Str, by: [Text]) -> Minimum {
  (digits, rest) = text.cut(':')
  number = digits.to_int() else fail Mistake.wrong_form
  count = Size.of(number) else fail Mistake.wrong_form
  condition = rest else return Minimum { count }
  (name, some(value)) = condition.cut('=') else fail Mistake.wrong_form
  column = by.find_where(each => each == name) else fail Mistake.not_grouped_by(name)
  Minimum { count, cell: Cell { column, value: system.raw_name_bytes(value) } }
}

// Returns COLUMN=VALUE as it was given.
pub fn Cell.describe(self, by: [Text]) -> Text { "{by[@column]}={system.decode_file_name(@value)}" }

// A script may give a minimum for each of thousands of values, so they're looked up by cell.
pub type Minimums {
  pub readonly given: List<Minimum>,
  pub readonly for_all: Size,
  by_cell: Map<Cell, Size>,
}
  claim @for_all == largest_for(none, @given)
  claim every cell: Cell { (@by_cell.get(cell) else 0) == largest_for(cell, @given) }

spec fn largest_for(cell: Cell?, given: [Minimum]) -> Int {
  claim every minimum in given { minimum.cell != cell or minimum.count <= result }
  claim result == 0 or any minimum in given { minimum.cell == cell and minimum.count == result }

  last = given.last() else return 0
  max(largest_for(cell, given[..given.size - 1]), if last.cell == cell { last.count } else { 0 })
}

pub fn Minimums.new(given: [Minimum]) -> Minimums {
  claim result.given == given

  var for_all: Size = 0, by_cell = Map<Cell, Size>()
  for minimum in given {
    if minimum.cell is some(cell) {
      by_cell[cell] = max(by_cell.get(cell) else 0, minimum.count)
    } else {
      for_all = max(for_all, minimum.count)
    }
  }

  Minimums { given, for_all, by_cell }
}

pub fn Minimums.are_given(self) -> Bool { not @given.is_empty() }

pub fn Minimums.depend_on_names(self) -> Bool { not @by_cell.is_empty() }

// Returns the largest N that applies to a group, or 0 if none does.
pub fn Minimums.for_group(self, name: Name) -> Size {
  claim is_largest(result, @given, grouping.cells_of(name))

  if not @depend_on_names() { return @for_all }
  var largest = @for_all
  for column, value in take grouping.cells_of(name) {
    largest = max(largest, @by_cell.get(Cell { column, value }) else 0)
  }

  largest
}

spec fn is_largest(count: Int, given: [Minimum], cells: [List<u8>]) -> Bool {
  (every minimum in given { not applies(minimum, cells) or minimum.count <= count })
    and (count == 0 or any minimum in given { applies(minimum, cells) and minimum.count == count })
}

spec fn applies(minimum: Minimum, cells: [List<u8>]) -> Bool {
  cell = minimum.cell else return true
  cell.column < cells.size and cells[cell.column] == cell.value
}

// Returns the first cell that a minimum names and no group has.
pub fn Minimums.first_unmatched(self, groups: [Group]) -> Cell? {
  var unmatched = Set.of(@by_cell.keys())
  for group in groups {
    if unmatched.is_empty() { break }
    for column, value in take grouping.cells_of(group.name) {
      _ = unmatched.swap_remove(Cell { column, value })
    }
  }

  @by_cell.keys().first_where(cell => unmatched.has(cell))
}
