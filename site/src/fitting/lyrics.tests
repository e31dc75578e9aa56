fn texts(verse: Str) -> List<Text> { syllables(verse).map(it => it.text) }
fn stresses(verse: Str) -> Text { syllables(verse).map(it => it.stress.name).join(" ") }

expect texts("") == [] and texts(" - * \n") == []
expect texts("*Twin-kle,  *lit-tle\n*star") == ["Twin", "kle,", "lit", "tle", "star"]
expect texts("am-*ran-tau'r *sêr") == ["am", "ran", "tau'r", "sêr"]
expect texts("mi_a-mor") == ["mi‿a", "mor"]
expect texts("a=nochd") == ["a-", "nochd"]
expect texts("o’er col·la") == ["o’er", "col·la"]
expect texts("a--way") == ["a", "way"] and word_ends("a--way") == [false, true]
expect texts("oh « viens ! »\n— non") == ["oh", "« viens ! »", "— non"]

expect stresses("*mer-ri-ly on") == "stressed unstressed free free"
expect stresses("a-ˈma-zing") == "unstressed stressed unstressed"
expect stresses("the *star is lit-tle") == "free stressed free free free"

test "a hyphen carries a word on, even across spaces and lines" {
  verse = syllables(each("a-way now", "a - way now", "a-\nway now", "a=way now-"))
  expect verse.map(it => it.ends_word) == [false, true, true]
  expect word_at(verse, 0) == "a-way" and word_at(verse, 1) == "a-way"
}

test "blank lines in a verse add no syllable and no line" {
  expect syllables("\na b\r\n\nc d").map(it => it.ends_line) == [false, true, false, true]
}

type Keystroke = letter | accented | space | hyphen | star | line | comma | equals

table typed(stroke: Keystroke) -> Str {
  :letter   => "a"
  :accented => "ŵ"
  :space    => " "
  :hyphen   => "-"
  :star     => "*"
  :line     => "\n"
  :comma    => ","
  :equals   => "="
}

fn letters_of(text: Str) -> Text {
  unicode.split_where(text, it => not unicode.is_letter(it)).join("")
}

test "every letter that's typed is in one syllable, in order" (strokes: List<Keystroke>) {
  verse = strokes.map(typed).join("")
  expect letters_of(texts(verse).join("")) == letters_of(verse)
  for syllable in syllables(verse) {
    expect letters_of(verse[syllable.from..syllable.to]) == letters_of(syllable.text)
  }
}

test "any text can be read" (verse: Text) {
  expect syllables(verse).all(it => not it.text.is_empty())
}

// A syllable as it's typed and as it's shown.
table Piece   | typed: Str | shown: Str | is_stressed: Bool {
  plain       | "la"       | "la"       | false
  starred     | "*la"      | "la"       | true
  star_inside | "“*Ŵy"     | "“Ŵy"      | true
  marked      | "ˈsêr,"    | "sêr,"     | true
  apostrophe  | "’tis"     | "’tis"     | false
  elided      | "mi_a"     | "mi‿a"     | false
  and_sign    | "&"        | "&"        | false
  tironian    | "(*⁊,"     | "(⁊,"      | true
  initials    | "R&B"      | "R&B"      | false
  wide        | "星"       | "星"       | false
}

// What's typed after a syllable. `adds` is the part of it that's shown with the syllable.
table Gap        | typed: Str  | adds: Str | ends_word: Bool | ends_line: Bool {
  space          | " "         | ""        | true            | false
  spaces         | " \t "      | ""        | true            | false
  no_break_space | "\u{a0}"    | ""        | true            | false
  wide_space     | "\u{3000}"  | ""        | true            | false
  line           | "\n"        | ""        | true            | true
  blank_line     | " \r\n\r\n" | ""        | true            | true
  lone_star      | " * "       | ""        | true            | false
  exclamation    | " ! "       | " !"      | true            | false
  dash           | " —\n"      | " —"      | true            | true
  typed_dash     | " --\n"     | " --"     | true            | true
  hyphen         | "-"         | ""        | false           | false
  true_hyphen    | "‐"         | ""        | false           | false
  two_hyphens    | "--"        | ""        | false           | false
  spaced_hyphen  | " - "       | ""        | false           | false
  hyphen_at_end  | "-\n"       | ""        | false           | true
  hyphen_first   | "\n-"       | ""        | false           | true
  comma_between  | "- , "      | " ,"      | false           | false
  spelled_hyphen | "="         | "-"       | false           | false
}

test "words, lines and stresses are read as they were typed" (
  opening: Gap,
  drawn: List<(Piece, Gap)>,
) {
  // Punctuation there would go with the first syllable.
  var verse: Text = if opening.adds.starts_with(" ") { "" } else { opening.typed }
  var expected = List<Syllable>()
  for at, (piece, gap) in drawn {
    is_last = at == drawn.size - 1

    // At either end of the verse, these hyphens stand alone, and are first or last on their line.
    first_dash = if at == 0 and opening is :spaced_hyphen | :hyphen_at_end { "- " } else { "" }
    last_dash = if is_last and gap is :spaced_hyphen | :hyphen_first { " -" } else { "" }
    follows_stress = at > 0 and drawn[at - 1].0.is_stressed and not drawn[at - 1].1.ends_word
    leads_to_stress = not is_last and drawn[at + 1].0.is_stressed and not gap.ends_word
    expected.push(Syllable {
      text: "{first_dash}{piece.shown}{gap.adds}{last_dash}",
      stress: if piece.is_stressed {
        :stressed
      } else if follows_stress or leads_to_stress {
        :unstressed
      } else {
        :free
      },
      ends_word: gap.ends_word or is_last,
      ends_line: gap.ends_line or is_last,
      from: verse.size,
      to: verse.size + piece.typed.size,
    })

    verse.add("{piece.typed}{gap.typed}")
  }

  expect syllables(verse) == expected
}

// Puts `mark` for each hyphen that's in a dash.
fn with_dashes_as(verse: Str, mark: Str) -> Text {
  var lines = List<Text>()
  for line in verse.split('\n') {
    var words = line.split(' ').list().map(word => "{word}")
    ends = [words.find_where(it => it != ""), words.find_last_where(it => it != "")]
    for at in ends.filter_map(it => it) {
      if words[at].replace("-", "") == "" { words[at] = mark.repeat(words[at].size) }
    }

    lines.push(words.join(" "))
  }

  lines.join("\n")
}

test "whatever is typed, a word goes on just where there's a hyphen before the next syllable" (
  strokes: List<Keystroke>,
) {
  verse = strokes.map(typed).join("")
  (found, without_dashes) = (syllables(verse), with_dashes_as(verse, " "))
  for at, syllable in found {
    between = without_dashes[syllable.to..found.get(at + 1)?.from else syllable.to]
    expect syllable.ends_word == not (between.has('-') or between.has('='))
    expect not verse[syllable.from..syllable.to].bytes.any(it => it is ' ' | '\n' | '-' | '=')
  }
}

table Token | typed: Str {
  word      | "*la"
  opening   | "be-"
  closing   | "-yond"
  hyphen    | "-"
  hyphens   | "---"
  quote     | "«"
  comma     | ","
  equals    | "="
  space     | ""
}

// All but where each syllable was typed, with "—" shown as "-".
fn reading(verse: Str) -> List<Syllable> {
  syllables(verse).map(it => Syllable { ..it, text: it.text.replace("—", "-"), from: 0, to: 0 })
}

test "hyphens that stand alone at either end of a line are read as “—” is" (
  lines: List<List<Token>>,
) {
  verse = lines.map(line => line.map(it => it.typed).join(" ")).join("\n")
  expect reading(verse) == reading(with_dashes_as(verse, "—"))
}

test "a dash can be made of any form of the hyphen, among any spaces and invisible characters" {
  dash = each("-", "\u{2010}", "\u{2011}\u{fe63}", "\u{ff0d}", "-\u{200b}-")
  (space, line_end) = (each("\t", "\u{a0}", " \u{200b} "), each("\r\n", "\u{2028}"))
  last = "a{space}{dash}{space}{line_end}b"
  first = "a{line_end}{space}{dash}{space}b"
  expect texts(last) == ["a {dash}", "b"] and word_ends(last) == [true, true]
  expect texts(first) == ["a", "{dash} b"] and word_ends(first) == [true, true]
  for (before, after) in [("a{space}", space), ("a\u{200b}", line_end)] {
    verse = "{before}{dash}{after}b"
    expect texts(verse) == texts(before) + ["b"] and word_ends(verse) == [false, true]
  }
}

// Text that's pasted from elsewhere is read as it looks.
expect texts("a-\u{200b}\nway") == ["a", "way"]
expect texts("one\u{2009}two") == ["one", "two"]
expect texts("a\u{2011}way") == ["a", "way"]
expect texts("« oh\n»") == ["« oh »"]

// The characters with a Unicode property. Of a long run of them, it takes the first hundred.
fn chars_with(property: Str) -> List<Char> {
  var found = List<Char>()
  for run in (unicode.property_ranges(property) else panic("it's a property")).chunks(2) {
    for code in run[0]..=min(run[1], run[0] + 99) {
      found.push(Char.of(u32(code)) else panic("it's a character"))
    }
  }

  found
}

fn word_ends(verse: Str) -> List<Bool> { syllables(verse).map(it => it.ends_word) }

test "every kind of space comes between words, and every kind of line end between lines" {
  for space in chars_with("White_Space") {
    expect texts("a{space}b") == ["a", "b"] and word_ends("a{space}b") == [true, true]
    is_line_end = "\n\u{b}\u{c}\u{85}\u{2028}\u{2029}".contains("{space}")
    expect syllables("a{space}b")[0].ends_line == is_line_end
  }
}

test "every form of the hyphen comes between syllables" {
  for dash in chars_with("Dash") {
    is_hyphen = unicode.nfkc("{dash}") is "-" | "‐"
    expect (word_ends("a{dash}b") == [false, true]) == is_hyphen
  }
}

test "nothing that's invisible is sung, or ends a word" {
  for char in chars_with(each("Default_Ignorable_Code_Point", "Control")) {
    expect word_ends("{char} a-{char} b !{char} c\n{char}") == [false, true, true]
  }
}

test "of the signs that stand alone, just “&” and “⁊” are sung" {
  for code in 0x21..0x20000 {
    sign = Char.of(u32(code)) else continue
    if not unicode.is_punctuation_or_symbol(sign) { continue }
    expect syllables("a {sign} b").size == if sign is '&' | '⁊' { 3 } else { 2 }
  }
}

expect syllables("“&,” « ⁊ » &c. R&B").map(it => it.bare()) == ["&", "⁊", "&c", "R&B"]

test "all the punctuation that's typed is shown, in order" (strokes: List<Keystroke>) {
  mark = each(",", "«", "»", "(")
  verse = "{strokes.map(typed).join("")}a{strokes.map(typed).join("")}".replace(",", mark)
  expect without_breaks(texts(verse).join("")) == without_breaks(verse)
}

fn without_breaks(text: Str) -> Text {
  unicode.split_where(text, it => it is ' ' | '\n' | '-' | '=' | '*').join("")
}

test "of the signs between two letters, just the two dashes and the ellipsis end a word" {
  for code in 0x21..0x20000 {
    sign = Char.of(u32(code)) else continue
    if not unicode.is_punctuation_or_symbol(sign) { continue }
    expect word_ends("a{sign}b").count(it => it) == if sign is '—' | '–' | '…' { 2 } else { 1 }
  }
}

// What can end a word with no space after it.
table Pause | typed: Str {
  em_dash   | "—"
  en_dash   | "–"
  ellipsis  | "…"
  dots      | "..."
  four_dots | "...."
  doubled   | "——"
  quoted    | "!”—"
  trailing  | "…—"
}

test "a dash or an ellipsis between two words is read as if a space followed it" (
  drawn: List<(Piece, List<(Pause, Piece)>, Gap)>,
) {
  var tight = "", spaced = ""
  for (first, rest, gap) in drawn {
    tight.add("{first.typed}{rest.map(it => "{it.0.typed}{it.1.typed}").join("")}{gap.typed}")
    spaced.add("{first.typed}{rest.map(it => "{it.0.typed} {it.1.typed}").join("")}{gap.typed}")
  }

  expect as_typed(tight) == as_typed(spaced)
}

// Each syllable, with what was typed for it in place of where that was.
fn as_typed(verse: Str) -> List<(Syllable, Text)> {
  syllables(verse).map(it => (Syllable { ..it, from: 0, to: 0 }, "{verse[it.from..it.to]}"))
}

test "a dash or an ellipsis that isn't between two words ends none, and nor do two dots" {
  mark = each(Pause.all).typed
  expect texts("{mark}a {mark}b c{mark}” d..e") == ["{mark}a", "{mark}b", "c{mark}”", "d..e"]
}

// An older song's pins are counted again by this.
test "a syllable begins just where one used to, or at a break between two words" (
  drawn: List<(Keystroke, Pause?, Piece?)>,
) {
  verse = drawn.map(it => "{typed(it.0)}{it.1?.typed else ""}{it.2?.typed else ""}").join("")
  starts = split_at_separators(verse).map(it => it.from) + word_breaks(verse)
  expect syllables(verse).map(it => it.from) == starts.sorted()
}
