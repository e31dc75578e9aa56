import ./fits { refrain_setting, verse_settings }

// The fitter should find the settings that people really sing.

fn sung(song: Song, verse: Int) -> Text {
  set = verse_settings(song)[verse]
  pieces = set.sounds().map(sound => {
    text = sound.begun().map(at => set.syllables[at].bare()) else "_"
    if sound.place.is_second { "+{text}" } else { " {text}" }
  })

  pieces.join("").trim()
}

test "Silent Night is set as the hymnals have it" {
  expect sung(silent_night(), 0)
    == "Stil _ le Nacht hei li ge Nacht Al les schläft ein sam wacht "
      + "nur das trau te hoch hei li ge Paar Hol der Kna be im lo cki gen Haar "
      + "schlaf in himm li scher Ruh _ schlaf _ in himm li scher Ruh"
  expect sung(silent_night(), 1)
    == "Si _ lent night ho _ ly night All is calm all is bright "
      + "round yon vir _ gin moth er and child Ho ly in fant so ten der and mild "
      + "sleep in heav en ly peace _ sleep _ in heav en ly peace"
  expect sung(silent_night(), 2).contains("A+thing is lown+the starns are bricht")
}

test "Amazing Grace is set as the hymnals have it" {
  expect sung(amazing_grace(), 0)
    == "A maz ing _ grace how sweet the sound that saved a _ wretch "
      + "like me _ I once _ was _ lost but now _ am _ found was blind but _ now I see _"
}

test "Ar Hyd y Nos has a syllable to each note" {
  text = sung(ar_hyd_y_nos(), each(0, 1))
  expect text.words().list().size == 52 and not text.has('_') and not text.has('+')
}

test "Deck the Halls has a syllable to each note, and its fa-la-las are typed once" {
  song = deck_the_halls()
  expect song.verses.size == 3 and song.tune.ticks() == 16 * 16
  for set in verse_settings(song) {
    expect set.syllables.size == 32 and set.wordless_notes(song.tune) == 0
    expect set.obstacle() is none and set.misplaced_stresses(song.tune) == []
    expect (set.divided_notes(), set.stretched_syllables()) == (0, 0)
  }

  begun = refrain_setting(song).sounds().filter(it => it.begun() is not none)
  expect begun.map(it => song.tune.notes[it.place.note].is_refrain) == List.filled(36, true)
  expect song.tune.notes.size == 32 + 36 and refrain_setting(song).divided_notes() == 0
}
