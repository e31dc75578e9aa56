// How far the marks that views/ draws reach, so that the layout can keep them apart. The sizes are
// taken from those drawings and rounded up, so one that's redrawn has to be changed here too.
import ./heights { cue_lift }

// From the middle of a note's head. Its two sides take in a ledger line, and a flag or a dot.
pub const note_left = 10.0
pub const note_right = 14.0
pub const head_drop = 6.0
pub const stem_drop = 31.0

// This is the very tip of a flag or a dot, for where the next note may be close.
pub const flag_reach = 13.5

// An accidental's two sides, as distances to the left of its head.
pub const accidental_far = 18.5
pub const accidental_near = 9.5

// A flat reaches less far below its line or space than a sharp or a natural does, and further
// above.
pub fn accidental_drop(shift: Int) -> F64 {
  if shift < 0 { 6.0 } else { 13.0 }
}

// How far a curve keeps from the middle of an accidental.
pub fn accidental_clearance(shift: Int, is_above: Bool) -> F64 {
  if shift >= 0 { 15.0 } else if is_above { 19.0 } else { 9.0 }
}

// A slur's arch is pulled toward a point this far from its base, and stays within `arch_depth`.
pub const arch_pull = 7.0
pub const arch_depth = 6.0

// From a row's baseline. A word may have an accented capital and a "g".
pub const word_rise = 14.0
pub const word_drop = 4.0
pub const squiggle_drop = 7.0
pub const extender_drop = 1.0
pub const cue_rise = cue_lift + 15.0

// To each side of a syllable's middle, or of where a syllable would be.
pub const cue_left = 5.0
pub const cue_right = 6.0
pub const squiggle_reach = 9.0
pub const small_rest_reach = 9.0
