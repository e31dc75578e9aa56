// How wide a syllable is drawn. It's a generous estimate, so that layout needs no browser.
import unicode

const font_size = 15.0

// This is a little more than Inuktitut's "ᙱ", in ems.
const widest_letter = 1.7

pub fn text_width(text: Str) -> F64 {
  var ems = 0.0
  for char in text.chars { ems += char_ems(char) }
  ems * font_size
}

fn char_ems(char: Char) -> F64 {
  match char {
    'i' | 'j' | 'l' | ' ' | ',' | '.' | ';' | ':' | '!' | '\'' | '’' => 0.33
    'f' | 't' | 'r' | 's' | 'I' => 0.44
    'm' | 'w' | 'ŵ' | 'æ' | 'œ' => 0.9
    'M' | 'W' => 1.05
    'a'..='z' | 'à'..='ÿ' => 0.58
    'A'..='Z' => 0.75
    _ if is_of_another_script(char) => widest_letter
    _ if unicode.lower_char(char) != char => 1.05
    else => 0.68 * F64(unicode.char_width(char))
  }
}

// Whether it's a letter or a vowel sign that takes up room, and isn't Latin, Greek or Cyrillic.
fn is_of_another_script(char: Char) -> Bool {
  char is not ('\u{0}'..='\u{52f}' | '\u{1d00}'..='\u{1fff}')
    and unicode.char_width(char) > 0
    and not unicode.is_punctuation_or_symbol(char)
}

expect text_width("e\u{301}") == text_width("e")
expect text_width("ночь") == 4.0 * 0.68 * font_size
expect text_width("星") >= font_size
