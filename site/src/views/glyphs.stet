// Musical signs, drawn as paths because few devices have a music font. Each is drawn round its own
// origin, for a staff whose lines are 10 apart.
import ../music/tune { Length }

pub view At(x: F64, y: F64, scale: F64 = 0.9, children: view()) {
  <g transform="translate({x.to_fixed(1)} {y.to_fixed(1)}) scale({scale})">children()</g>
}

// Its origin is on the G line.
pub view Clef() {
  <path
    class="pen"
    stroke-width="1.4"
    d="M1 5C-6 3-5-8 3-8C13-8 14 9 1 10C-12 10-16-5-6-15C0-21 7-27 6-37C5.5-43 3-45 2-44C-3-40-4-32-2-24L5 16C6 25-4 27-6 21"
  />
  <path d="M-11 1C-14-14 3-20 6-34C6-19-10-13-11 1ZM-4-1C-4-12 13-11 11 2C9-7-2-7-4-1Z"/>
  <circle cx="-3.2" cy="19.5" r="3.4"/>
}

pub view Accidental(shift: Int) {
  if shift > 0 {
    <path class="pen sharp" d="M-2-12V14M2-14V12"/>
    <path d="M-4.5-4.5l9-3v3l-9 3ZM-4.5 4.5l9-3v3l-9 3Z"/>
  } else if shift < 0 {
    <path class="pen flat" d="M-3-18V6"/>
    <path d="M-3-2C3-10 10-2-3 6.5V5C4-1 2-6-3-.5Z"/>
  } else {
    <path class="pen natural" d="M-2.5-13V6M2.5-6V13"/>
    <path d="M-3-4.5l6-2v3l-6 2ZM-3 3.5l6-2v3l-6 2Z"/>
  }
}

fn flag_count(length: Length) -> Int {
  if length.ticks == 1 { 2 } else if length.ticks < 4 { 1 } else { 0 }
}

pub view NoteSign(length: Length, is_stem_down: Bool = false, is_on_line: Bool = false) {
  if length == :whole {
    <path
      fill-rule="evenodd"
      d="M-8 0a8 5 0 1 0 16 0a8 5 0 1 0-16 0ZM-2.3-3.3a4 3 55 1 0 4.6 6.6a4 3 55 1 0-4.6-6.6Z"
    />
    return
  }

  if length.ticks >= 8 {
    <path
      transform="rotate(-22)"
      fill-rule="evenodd"
      d="M-6.4 0a6.4 4.5 0 1 0 12.8 0a6.4 4.5 0 1 0-12.8 0ZM-5 0a5 2.2 0 1 0 10 0a5 2.2 0 1 0-10 0Z"
    />
  } else {
    <ellipse rx="6.4" ry="4.5" transform="rotate(-22)"/>
  }
  <g transform="translate({if is_stem_down { -5.6 } else { 5.6 }} 0) scale(1 {if is_stem_down { -1 } else { 1 }})">
    <path class="pen" d="M0-2V-34"/>
    for flag in 0..flag_count(length) {
      <path d="M0 {8 * flag - 34}c1 8 13 9 7.5 23c2-9-3-13-7.5-15Z"/>
    }
  </g>
  if length.is_dotted {
    <circle cx="11.5" cy={if is_on_line { -4 } else { 0 }} r="1.9"/>
  }
}

// Its origin is on the middle line.
pub view RestSign(length: Length) {
  match length {
    :whole => <path d="M-6-10h12v5h-12Z"/>
    :half | :dotted_half => <path d="M-6-5h12v5h-12Z"/>
    :quarter
      | :dotted_quarter => <path d="M-2-15l7 9c-5 4-4 8 0 13c-6-2-7 2-4 8c-8-6-7-13 0-10l-6-8c5-4 5-7 3-12Z"/>
    :sixteenth | :eighth | :dotted_eighth => {
      <path class="pen" d="M5-7L-1 {5 + 6 * flag_count(length)}"/>
      for flag in 0..flag_count(length) {
        <path class="pen" d="M{5 - 3 * flag} {9 * flag - 7}q-4 5-8 3"/>
        <circle cx={-3 - 3 * flag} cy={9 * flag - 6} r="2.6"/>
      }
    }
  }
  if length.is_dotted { <circle cx="11" cy="-5" r="1.9"/> }
}
