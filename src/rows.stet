// Rows that each hold from their key up to the next row: the weights (R5) and the overpulls (R12).
import ./keyboard { Key }

// The row that starts at each key, if any. Key k is at index k - 1, and a row always starts at
// key 1.
pub type Rows<T> = [T?; 88] where it[0] is not none

// One row for the whole keyboard.
pub fn single_row<T: Plain>(row: T) -> Rows<T> {
  var rows: [T?; 88] = [none; 88]
  rows[0] = row
  rows
}

// Gives the row that holds at this key, and the key at which it starts.
pub fn find_row<T: Plain + Equal>(rows: Rows<T>, key: Key) -> (T, Key) {
  claim result.1 <= key and rows[result.1 - 1] == result.0
  claim every later in result.1..key { rows[later] is none }
  claim every at in result.1 - 1..key { row_in_force(rows, at) == result.0 }

  for at in reverse 0..key {
    row = rows[at] else continue

    return (row, at + 1)
  }

  never
}

// The last row that starts at or below this index, in the spec's own words.
pub spec fn row_in_force<T: Plain>(rows: Rows<T>, at: Int) -> T? {
  if not (0 <= at < 88) { return none }
  if rows[at] is some(row) { row } else { row_in_force(rows, at - 1) }
}
