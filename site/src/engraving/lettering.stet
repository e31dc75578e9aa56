// How wide a syllable is drawn. It's a generous estimate, so that layout needs no browser.
import unicode

const font_size = 15.0

pub fn text_width(text: Str) -> F64 {
  var ems = 0.0
  for char in text.chars { ems += char_ems(char) }
  ems * font_size
}

fn char_ems(char: Char) -> F64 {
  match char {
    'i' | 'j' | 'l' | ' ' | ',' | '.' | ';' | ':' | '!' | '\'' | '’' => 0.33
    'f' | 't' | 'r' | 's' | 'I' => 0.44
    'm' | 'w' | 'ŵ' | 'æ' | 'œ' => 0.9
    'M' | 'W' => 1.05
    'a'..='z' | 'à'..='ÿ' => 0.58
    'A'..='Z' => 0.75
    else => 0.68 * F64(unicode.char_width(char))
  }
}

expect text_width("e\u{301}") == text_width("e")
expect text_width("星") >= font_size
