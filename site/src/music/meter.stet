// Bars and beats. All time is counted in ticks, and a tick is a sixteenth note.
import json { Json }

pub const ticks_per_quarter = 4

// How much weight the music gives to a sound. A middling one suits any syllable.
pub type Accent = weak | middling | strong

pub table Meter | upper: Int | lower: Int | bar_ticks: Int | beat_ticks: Int {
  two_four      | 2          | 4          | 8              | 4
  three_four    | 3          | 4          | 12             | 4
  four_four     | 4          | 4          | 16             | 4
  two_two       | 2          | 2          | 16             | 8
  three_two     | 3          | 2          | 24             | 8
  six_eight     | 6          | 8          | 12             | 6
  nine_eight    | 9          | 8          | 18             | 6
}

pub Meter is Json

// Beats are counted from 0.
table beat_accent(meter: Meter, beat: Int) -> Accent {
  _                                     | 0 => :strong
  :four_four                            | 2 => :strong
  :two_two or :six_eight or :nine_eight | _ => :strong
  :two_four                             | _ => :middling
  _                                     | _ => :weak
}

// The accent of a sound that begins `offset` ticks into its bar, and lasts for `ticks`.
pub fn Meter.accent(self, offset: Int, ticks: Int) -> Accent {
  into_beat = offset % @beat_ticks
  if into_beat > 0 {
    // A syncopated note borrows some weight from the beat that it's held across.
    return if into_beat + ticks > @beat_ticks { :middling } else { :weak }
  }

  accent = beat_accent(self, offset / @beat_ticks)

  // Even a weak beat stands out from the offbeat that follows it.
  if accent == :weak and ticks < @beat_ticks { :middling } else { accent }
}
