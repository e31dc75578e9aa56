// Where things go down a system. The staff is at the top, with a row for each verse below it.

pub const step_height = 4.5
pub const bottom_line = 2
pub const middle_line = 6
pub const top_line = 10
const middle_c_y = 81.0

// The words stand on these, unless they have to make room for something above them.
pub const first_baseline = 119.0
pub const row_height = 34.0

// On this, "Refrain" clears any note and the editor's marks. A line that has it begins further up.
pub const high_heading = -2.0
pub const room_over_heading = 20.0

// How far above the baseline a small note's head is.
pub const cue_lift = 18.0

pub fn step_y(step: Int) -> F64 { middle_c_y - step_height * F64(step) }

pub fn system_height(last_baseline: F64?) -> F64 {
  (last_baseline else first_baseline - row_height) + 17.0
}

// The steps beyond the staff that need a short line, to reach a note.
pub fn ledger_steps(step: Int) -> List<Int> {
  [-4, -2, 0, 12, 14].filter(line => step <= line < bottom_line or top_line < line <= step)
}

expect ledger_steps(-3) == [-2, 0] and ledger_steps(1) == [] and ledger_steps(12) == [12]
