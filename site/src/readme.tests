// Follows the example in README.md, so the two have to be changed together.
import test_tabs { css, open_tab }
import ./helpers { pinned, said, saved_song, underlaid }
import ./music/shorthand { notes }

with test_tabs

test "README.md's first song goes as it says" {
  tab = open_tab("/")
  for button in ["Songs", "New song"] { tab.click(button) }
  for key in "e d c d e e e 4 , d 3 d d 4".words() { tab.press(key) }
  expect saved_song(tab).tune.notes == notes("E4:4 D4:4 C4:4 D4:4 E4:4 E4:4 E4:8, D4:4 D4:4 D4:8")

  tab.type("Verse 1", "*Mar-y had a *lit-tle *lamb,\n*lit-tle *lamb")
  tab.click("Add a verse")
  tab.type("Verse 2", "*Fleece as *white as *snow,\n*white as *snow")
  expect said(tab, "") == ["Fits", "Fits"]
  expect tab.texts(css(".tally")) == ["10 syllables", "8 syllables · 2 stretched"]
  first = "Mar1 y2 had3 a4 lit5 tle6 lamb,7 lit8 tle9 lamb10"
  expect underlaid(tab, 0) == first
  expect underlaid(tab, 1) == "Fleece1 as2 white3 as5 snow,7 white8 as9 snow10"

  tab.click(css("#syllable-1-1"))
  tab.click("Pin it later")
  expect underlaid(tab, 1) == "Fleece1 as3 white5 as6 snow,7 white8 as9 snow10"
  expect underlaid(tab, 0) == first and pinned(tab) == ["as"] and said(tab, "") == ["Fits", "Fits"]
  expect tab.texts(css(".verse-1 .tally")) == ["8 syllables · 2 stretched · 1 pin"]

  tab.click("Print sheet")
  expect tab.count(css(".printout .lyric")) == 18 and tab.count(css(".printout .slur.dashed")) == 2
  expect tab.texts(css(".footnote")) == ["A dashed slur is for some verses only."]
}
