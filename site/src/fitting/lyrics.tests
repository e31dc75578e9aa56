fn texts(verse: Str) -> List<Text> { syllables(verse).map(it => it.text) }
fn stresses(verse: Str) -> Text { syllables(verse).map(it => it.stress.name).join(" ") }

expect texts("") == [] and texts(" - * \n") == []
expect texts("*Twin-kle,  *lit-tle\n*star") == ["Twin", "kle,", "lit", "tle", "star"]
expect texts("am-*ran-tau'r *sêr") == ["am", "ran", "tau'r", "sêr"]
expect texts("mi_a-mor") == ["mi‿a", "mor"]
expect texts("a=nochd") == ["a-", "nochd"]
expect texts("oh « viens ! »\n— non") == ["oh", "« viens ! »", "— non"]

expect stresses("*mer-ri-ly on") == "stressed unstressed free free"
expect stresses("a-ˈma-zing") == "unstressed stressed unstressed"
expect stresses("the *star is lit-tle") == "free stressed free free free"

test "a hyphen carries a word on, even across spaces and lines" {
  verse = syllables(each("a-way now", "a - way now", "a-\nway now", "a=way now-"))
  expect verse.map(it => it.ends_word) == [false, true, true]
  expect word_at(verse, 0) == "a-way" and word_at(verse, 1) == "a-way"
}

test "blank lines add nothing" {
  expect syllables("\na b\r\n\nc d").map(it => it.ends_line) == [false, true, false, true]
}

type Keystroke = letter | accented | space | hyphen | star | line | comma | equals

table typed(stroke: Keystroke) -> Str {
  :letter   => "a"
  :accented => "ŵ"
  :space    => " "
  :hyphen   => "-"
  :star     => "*"
  :line     => "\n"
  :comma    => ","
  :equals   => "="
}

fn letters_of(text: Str) -> Text {
  unicode.split_where(text, it => not unicode.is_letter(it)).join("")
}

test "every letter that's typed is in one syllable, in order" (strokes: List<Keystroke>) {
  verse = strokes.map(typed).join("")
  expect letters_of(texts(verse).join("")) == letters_of(verse)
  for syllable in syllables(verse) {
    expect letters_of(verse[syllable.from..syllable.to]) == letters_of(syllable.text)
  }
}

test "any text can be read" (verse: Text) {
  expect syllables(verse).all(it => not it.text.is_empty())
}
