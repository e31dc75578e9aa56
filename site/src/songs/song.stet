// A tune, its verses and its refrain, as they're saved. fits.stet says how they're sung, and
// pins.stet and renumbering.stet have the edits that pin a syllable and add or delete a note.
import json { Json }
import ../fitting/stanza { Stanza }
import ../music/tune { Tune }
import ./verse { Verse }

// The refrain is typed and pinned just as a verse is. Its id isn't used, and it leaves no note out.
pub data Song {
  title: Text = "",
  credit: Text = "",
  tune: Tune = Tune {},
  verses: List<Verse>,
  refrain: Verse = Verse { id: 0 },
}

pub Song is Json { is_saved = true }

pub fn Song.new() -> Song { Song { verses: [Verse { id: 1 }] } }

pub fn Song.words(self, stanza: Stanza) -> edit Verse {
  match stanza {
    :verse(at) => @verses[at]
    :refrain => @refrain
  }
}

// It takes the lowest free id, since a file's highest may have no number after it.
pub fn Song.add_verse(edit self) {
  claim @verses.size == old @verses.size + 1 and @verses[..@verses.size - 1] == old @verses
  claim every verse in old @verses { verse.id != @verses[@verses.size - 1].id }

  var id = 1
  while @verses.any(verse => verse.id == id) { id += 1 }
  @verses.push(Verse { id })
}

pub fn Song.pin_count(self) -> Int { @verses.sum(verse => verse.pins.size) + @refrain.pins.size }
