// Where things go down a system. The staff is at the top, with a row for each verse below it.

pub const step_height = 4.5
pub const bottom_line = 2
pub const middle_line = 6
pub const top_line = 10
pub const row_height = 34.0
const middle_c_y = 81.0
const first_row_y = 92.0

pub fn step_y(step: Int) -> F64 { middle_c_y - step_height * F64(step) }

pub fn row_top(row: Int) -> F64 { first_row_y + row_height * F64(row) }

pub fn baseline(row: Int) -> F64 { row_top(row) + 27.0 }

pub fn system_height(rows: Int) -> F64 { row_top(rows) + 10.0 }

// The steps beyond the staff that need a short line, to reach a note.
pub fn ledger_steps(step: Int) -> List<Int> {
  [-4, -2, 0, 12, 14].filter(line => step <= line < bottom_line or top_line < line <= step)
}

expect ledger_steps(-3) == [-2, 0] and ledger_steps(1) == [] and ledger_steps(12) == [12]
