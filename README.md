# Fitting Verses to Tunes

A sing-along editor for people who translate songs. It spreads each verse's syllables over one melody, stretching a syllable or dividing a note where that sings better, and points out misplaced stresses and words that a breath would break. It runs in the browser, with no server.

It's written in Stet, whose pages are experimental. It has only been tried in Chromium.

    stet run --watch                  # serves the page, and needs Node 22.15 or later
    stet prove --thorough
    stet test --thorough --scripts    # some tests need Chromium
    stet release                      # writes the site to site/dist

## Using it

1. **Enter the tune** with the piano, which Tab also reaches, or the letters A to G, and set each note's length after you add it. Mark the breaths. *Slur* makes a note carry on the syllable before it, and *Allow…* can stop a note from being divided or stretched onto.
2. **Type the verses** with `-` between syllables, `*` before a stress, and a new line at each breath: `A-*maz-ing *grace`. Each is fitted as you type.
   If the song has a refrain, choose a note in each of its phrases and press *Refrain*, and type its words once, on its own card.
   If a verse skips a note, pick that verse beside *Sing along*, choose the note and press *Leave out*.
3. **Sing along** with the bouncing ball. With a syllable chosen, it starts from that phrase.
4. **Pin corrections** by dragging a syllable to a note, or between two notes to divide the first.
5. **Print the sheet,** with any of the verses, in normal or large print.

The browser keeps one song, and *Songs* saves it to a file or opens a sample. *Help* lists the keys and the other marks.

## The rules

### The pointer and the keys

- A click or a tap chooses a note or a rest, whether it lands on its own marks, on a staff line or on the blank space round it. Any head of a tied note chooses it.
- After a click on a button, Space starts or stops the singing, or does nothing if the verse doesn't fit. It never presses that button. A button that she reaches by the keyboard takes Space, and so do fields, open menus and dialogs. So does a verse's handle, once the arrows have moved its verse.
- The score holds still from the press on a syllable to its drop, even in singing along, unless she scrolls it herself. Choosing with the arrow keys brings the choice into view.
- A drop only pins to a note that she can see, or whose place in the syllable's row she can see. Over the tools, the top bar or a notice, it does nothing.

### A dash between words

- An em dash, an en dash or an ellipsis ("…" or three dots) between two words ends the first, exactly as if a space followed it. So `grace—how` is "grace—" and "how".
- The limit is that no other sign does this, and nor do hyphens. `col·la` is one syllable, and `a--way` is one word of two.
- A song that was saved before this keeps its words, its pins and the notes that it leaves out. A pin on "grace—how" goes to "grace—". The "how" needs a note too, so such a verse may no longer fit.

### Slurs that look like ties

- The score and the sheet, read as a musician reads them, give the pitches that the preview plays.
- Where a solid or dashed slur joins two different pitches on one line or space, the second always shows its sharp, flat or natural, even after a barline. The slur goes round that sign.
- A tied head has no sign. If its tie carries an accidental over a barline, the tie is a curve of its own, and any slur to or from that note meets it. Any other tie is drawn as a part of such a slur.

### The refrain

- A song has one refrain, in any number of passages. Each note belongs to it or to the verses, and a rest to neither. *Refrain* moves a whole phrase from one part to the other, and changes no words and no pins.
- Where the two parts meet there's always a breath, with or without a mark.
- A new note joins the part of the last pitched note before it, or else the verses. One that's inserted before a note joins that note's.
- Each verse is fitted to the verses' notes alone, and the refrain to its own, by the same rules. So every verse sings the refrain alike, and neither part's words or pins can change the other's fit. Beats and bars are still the whole tune's.
- A refrain that doesn't fit leaves its notes wordless, and is left off the sheet with a warning. The verses are still shown, played and printed.
- A syllable can't be pinned to the other part's note, and a nudge passes over those. A pin whose note changes part is kept, and blocks its own words.
- The refrain is written once, in italics, with "Refrain" over the start of each passage. It shares a row with a verse, or has the only row on a line that has no verse's notes. It's printed whichever verses are ticked.
- Singing along plays the chosen verse and the refrain in the tune's order.
- An older song opens with no refrain.

### Notes that are left out

- *Leave out* makes the verse in "Verse to sing" silent on the chosen note, or gives the note back. It works on any of the verses' notes, and not on a rest or the refrain's. Only she chooses them, and each press is one step of Undo.
- A verse never sings a note that it leaves out. Leaving one out changes no other verse's fit, and no note's place in time.
- The verse is fitted again as if that note were a rest. Its card counts the notes that are left out, and doesn't say that they have no words.
- The note stays on the staff. A verse that fits has a small rest of the same length under it, in its own row, and a sheet that shows one explains it in the footnote.
- In singing along with that verse, nothing sounds and nothing is lit for the length of the note.
- The choice stays with its verse and its note through every edit, goes when either is deleted, and is saved with the song. An older song leaves nothing out.

### Proved

Here a *part* is the verses or the refrain, and a *fit* says what one verse, or the refrain, sings on each note.

**Fitting,** in [promises.stet](site/src/fitting/promises.stet) and [song.stet](site/src/songs/song.stet). These hold for every verse and for the refrain, whatever the tune, the syllables and the pins. The other part's notes count as rests, and so do any that a verse leaves out. A breath or a rest cuts a slur.

- In a fitted verse, every syllable is sung once, in order, and every pin is kept.
- A fit never puts a breath or a rest between two syllables of a word.
- A stretch carries on the syllable just before it, and never across a breath or a rest.
- No syllable begins on a slurred note, and a verse doesn't end partway through a slur.
- A note that isn't a rest is only left without words after the verse's end.
- Nothing is sung on a rest. A note is only divided or stretched onto if it allows that, and only divided to carry two syllables. Every length but a sixteenth has a way to divide.
- Dividing a note never changes the length of its bar. In every fit, each note begins and ends when it does in the tune.
- Dividing a note never changes how another verse is sung. A verse's fit depends only on the tune and that verse.
- A verse is only said not to fit if no way of singing it keeps all of these promises.

**The refrain,** in [song.stet](site/src/songs/song.stet), [tune.stet](site/src/music/tune.stet) and [performance.stet](site/src/fitting/performance.stet).

- A verse or a refrain that fits only has words on its own part's notes. No word is broken where the parts meet, even if no breath is marked there.
- Each part is fitted to its own notes as they're written, apart from that breath and any notes that are left out.
- No verse's words or pins can change the refrain's fit, and the refrain's can't change a verse's.
- When a verse and a refrain that both fit are sung together, each is sung on its own notes, in the tune's order. So every verse sings the refrain alike. That together they leave no gap is only tested.
- *Refrain* gives one whole phrase to the other part, and changes nothing else in the tune.

**Notes that are left out,** in [song.stet](site/src/songs/song.stet), [verse.stet](site/src/songs/verse.stet), [tune.stet](site/src/music/tune.stet) and [tones.stet](site/src/fitting/tones.stet).

- No syllable of a verse begins on a note that it leaves out, or is stretched onto one. No note moves in time.
- Such a note is given no tone, and no other tone is held through it. That the preview is silent there is only tested.
- Leaving a note out changes no other verse's fit, nor the refrain's. It adds or takes away just that choice, and changes no words and no pins.
- A verse that leaves nothing out is fitted to all of the verses' notes, and the refrain always to all of its own.
- A note counts as left out exactly when she has chosen it for that verse and it's now one of the verses' notes.
- Retyping and pinning leave the choices alone. Adding or deleting a note leaves each on its note, except that a deleted note's goes with it, and a new note isn't left out. Moving or deleting a verse, and the other edits of the tune, are only tested.

**Pins and edits,** in [song.stet](site/src/songs/song.stet) and [verse.stet](site/src/songs/verse.stet). These hold for the refrain as for a verse.

- A pin is refused exactly when the verse can't be sung with it and the pins on its other syllables. A refused pin changes nothing. One that's taken leaves the tune, the words and the other syllables' pins as they were, in every verse and the refrain.
- Removing "the pins in the way" leaves a verse that fits, and none of those pins could have stayed with the rest.
- Adding or deleting a note leaves every pin on its syllable and its note, except that a deleted note's pins go with it.
- Retyping a verse never moves a pin to another note, or leaves two on one syllable. Pins before the first changed syllable and after the last stay on their syllables. Where syllables repeat, as in "la la la", telling which one was added or deleted is only tested.
- A pin only passes to a syllable that's spelled differently if the edit did away with one of the old spelling and brought in one of the new. That's checked on every call, and a pin that fails the check is deleted.
- When a pin passes to another spelling, the edit reports it for a notice, unless it only added or only deleted text at the caret.

**Files,** in [opening.stet](site/src/songs/opening.stet). These begin once a file's JSON has been read as a song. Writing and reading the JSON are only tested, so it isn't proved that a saved song comes back the same.

- Any song with a verse opens. It keeps its title, its credit and its tune, except that a pickup of a bar or more is shortened.
- Each verse and the refrain keep their words. Windows line ends, and any other carriage returns, are changed, and how is only tested.
- Every syllable that had a pin on a note that exists keeps one such pin. No other pin is kept.
- Each verse leaves out just the notes that it did, of those that exist, and the refrain leaves out none.
- No two verses have the same id.

**Older songs,** in [verse.stet](site/src/songs/verse.stet). In a song that was saved before "&" counted as a syllable, each pin stays on its syllable and its note. In one from before a dash ended a word, each stays on its note, and on the syllable that begins where its own did. Only a pin that was on no syllable is lost. Finding where the syllables begin is only tested, and so is that this is done once, and just to those songs.

**Ties,** in [tones.stet](site/src/fitting/tones.stet). A tone has its note's pitch, and a rest has no tone. Notes are tied exactly when they're neighbors in one part with the same syllable and pitch. When the tone starts and how long it lasts are only tested.

### Where the proofs stop

- They start from the syllables that are found in the typed text, and end at the fit. Finding the syllables and words, comparing their spellings, drawing and playing are only tested.
- They allow any fit that keeps the promises, however awkward. Choosing the best one and finding misplaced stresses are only tested.
- They're about the edits themselves. That a click, a drag or a key makes the right edit, on the note that she meant, is only tested.
- They don't rule out the page stopping with an error. That an edit is given a verse or a note that exists is checked as it runs.

### Only tested

- **Reading the typed text** into syllables, ends of words and lines, dashes and stresses, on generated verses with each kind of separator, and on Unicode's lists of spaces, dashes, signs and invisible characters.
- **Where a pin goes within the changed part of a verse,** and the notices. Generated pastes, and words that are typed and rubbed out a key at a time, are compared with where the edit says each pin belongs. That includes pastes over lines whose syllables are all alike.
- **That each syllable is drawn once and in order,** on generated tunes with pickups, rests, slurs and notes that are divided across a barline. The layout is checked for each syllable's moment and bar, for hyphens and breaths, and for where the ball lands. Tunes of up to 12 notes are also read back off the screen and the sheet.
- **How the refrain is drawn and followed,** on generated tunes: its syllables, its row, its headings, the breaths at its ends, that no hyphen or line runs under the other part's notes, and where the ball lands. Which part a new note joins, the cards, and singing from a chosen syllable are tested on examples.
- **The small rests,** on generated tunes: that a verse that fits has one for each note that it leaves out, at that note's moment and with its length. The button, the tally, the footnote, and that such a note is silent and unlit are tested on examples.
- **That the preview sounds each note at its pitch, at its time and for its length,** to within a frame, for every pitch and length and on generated tunes. [A script](test/sound.mjs) also records the built page and measures the tones in the samples. It needs Node.
- **That the written pitches are the tune's,** by reading the layout of generated tunes as a musician would, in any key and meter. That a slur is clear of the sign that tells it from a tie is measured in Chromium, on examples. A slur can still touch any other accidental.
- **That marks don't touch,** by measuring in Chromium, at every pitch and in short generated songs with and without a refrain or notes that are left out, on the screen and both sizes of sheet. The letters of nine scripts are measured too, in whatever fonts the machine has.
- **That the fit is the least awkward one** by the scores in [costs.stet](site/src/fitting/costs.stet). It's compared with trying every alignment of short tunes, and with how the samples are usually sung.
- Which stresses are called misplaced, and the reason that's given when a verse doesn't fit.
- That a nudge goes to the nearest place that a drag could, on generated tunes.
- That Undo can reach all that a box has held, for each pair of kinds of edit, and that no shortcut changes the notes from inside a field or a menu.
- That a generated file can be opened and edited without a panic, and that text that can't be read is downloaded unchanged.
- **That a click chooses the note under it,** in Chromium, on each head of Silent Night, and on the marks of every length of note, and in short generated tunes.
- **That the score holds still under a drag,** and that a drag only aims at what can be seen, in Chromium, at the top and the foot of three sizes of window.
- That Space only sings after a click, for each of the page's buttons.
- The piano's keys, on generated runs of keys and clicks.
- The rest of the score and the sheet, the ball's timing, dragging, Undo and saving.

## Decisions

- **A song's size has no limit.** In two sets of measurements, a keystroke took 35 to 50 ms with 120 notes and six verses, and 85 to 150 ms with 300 notes, or up to a second in a verse there that 60 pins block. A file of 8,000 notes freezes the page for 12 to 20 seconds, and again on each reload and keystroke.
- **A paste that's in doubt is settled by a guess.** Pins stay on the syllables that are still there in the same order, and between like ones, that in the same line and place is preferred. So if a paste adds or removes a line beside a like one, or a syllable beside a like one, a pin may go to the wrong one of them, with no notice.
- **A file that was written by hand is mended as it opens, with no notice.** It loses any pin on a syllable or a note that isn't there, any second pin on a syllable, and any choice to leave out a note that isn't there. One in which a verse leaves out the same note twice isn't read as a song.

## Where the brief was silent

- A stress is misplaced if a starred syllable is on a weak beat, or its neighbor in the same word is on a strong one. The neighbor may have a strong beat later in a bar if the star has a first beat. A word with no star suits any beat.
- A rest counts as a breath. A syllable isn't stretched across either.
- Where the verse that's playing carries one syllable over neighboring notes of one pitch, by a slur or a stretch, they sound as one tone, which only fades within its last note. A new syllable or a new pitch is struck, and so is each note after the verse's end. The ball waits while the tab is hidden, but a tone that has begun plays out.
- A note divides in two, evenly or, if it's dotted, long then short. Any note but a sixteenth or one that's slurred onto may be divided until you say otherwise. That permission belongs to the tune, so changing it refits every verse.
- A verse that can't keep the rules isn't set at all, and is left off the sheet with a warning. Its card says why. A verse that's much too short ends early, and its card counts the notes that are left.
- Deleting a syllable or a note deletes its pins, with a notice. Undo brings them back.
- Undo takes back a run of typing, or a run of deleting, as one step. Typing over a selection is a step of its own. In a verse's box, Ctrl+Z is the page's Undo.
- One hyphen, or a run of them, that stands alone and is first or last on its line is a dash. It's shown as typed, and otherwise read as "—" is. Any other hyphen joins, as in `A - maz - ing`, and so does the first in `so - -`.
- An "&" or "⁊" that has no letters with it is a syllable. Any other sign that stands alone is punctuation, and gets no note.
- A dash or an ellipsis that has a space, a hyphen or no word on either side stays with the word that it touches, as in `oh —how`. Of several between the same two words, the last ends the first word, so `grace——how` is "grace——" and "how".
- A saved verse has `"stet_version":3`. One with 2 is from before a dash ended a word, and one with none from before "&" was sung, so its pins are counted again as it opens, and stay on their syllables and notes. The "&" needs a note too, so such a verse may no longer fit. No older page can read what this one saves.
- Any kind of space ends a word. Invisible characters aren't sung, and don't end one.
- A pin stays on its syllable while that's respelled, joined or split a key at a time. Capitals, stars and the punctuation round a syllable don't make it a different one.
- If one syllable is typed or pasted over with one other, that takes its pin, with a notice. A pin that can't be placed is deleted, with a notice.
- Words keep clear of low notes, and small notes keep clear of the music, their own words and the verse above. A row moves down only on a line where something is in its way. That allows for one accent over a capital, so a stack of marks can still reach a small note.
- A syllable's width is estimated, and not measured. Any letter that isn't Latin, Greek or Cyrillic is given 1.7 em, which covers Inuktitut's widest, and an unusual capital is given as much as a W. The limit is that a syllable may still touch the next if the font draws it over half an em wider than its estimate, as it might a row of very wide small letters such as "щщщщ" in bold. The price is that a narrow script, such as Hebrew, is spaced loosely and takes more lines.
- The piano is one stop for Tab, at first on C4 and then on the key that last had the focus. There, Left and Right move by a semitone, and Enter adds the note. After a click on the piano, the arrows move the choice in the score, until the next Tab.
- If the song in the browser can't be read, the page shows a sample and a warning, whose button downloads the saved text exactly as it is. That text stays in the browser until an edit replaces it.
- A tune has one key and one time signature, on the treble staff from G3 to C6. There are no triplets or repeat signs.

## Where the refrain's ticket was silent

- If a rest lies between the two parts, it's the breath, and no comma is added. *Breath* shows and changes only her own mark. A breath that has no mark goes once the parts no longer meet there, and the two phrases become one.
- *Refrain* is also Shift+R. It does nothing on a rest.
- The refrain's card is above the verses'. If it has no notes and she empties it, it stays until she leaves its box, so that her next letters don't add notes.
- The refrain shares the first row, whichever verse is sung, and the ball goes there for it. If that row's verse doesn't fit, its notice moves clear of the refrain, or is left off a line that has no room for it.
- A refrain that doesn't fit still has "Refrain" over its notes, on the sheet too. One with words and no notes is also warned of there.
- A verse that doesn't fit can't be sung along with, even from a syllable of the refrain.

## Where the ticket on leaving notes out was silent

- A note that's left out is a rest for that verse in every way. No word is broken by it and no syllable is stretched across it, so a verse that would need that doesn't fit, and its card names the word. It cuts a slur for that verse, so the slur's next note takes a new syllable, and the slur is dashed.
- A pin on a note that she then leaves out is kept, and blocks its verse until she removes it or gives the note back. A new pin there is refused, and a nudge passes over the note.
- If the note is given to the refrain, every verse sings it, since all sing the refrain alike. The choice isn't shown or counted then, but it's kept, and holds again once the note is the verses'.
- *Leave out* is also L.
- A note that's tied over a barline gets one small rest, under its first head.
- The ball moves on through the note, as it does through a rest. Singing from a chosen syllable still starts where the tune's own phrase does.

## The code

In site/src, `music/` has tunes, `fitting/` fits a verse or the refrain, `songs/` opens songs and has the edits that move pins, and `engraving/` lays out a score. None of those has a var or a view. `state/` and `views/` are the page. A verse or the refrain is fitted to `Verse.own_tune`, in which the other part's notes are rests, and so are any that it leaves out. A saved pin counts syllables, so a change to what counts as one needs a new version of `Verse`, and has to leave alone the readers that its upgrades use. Whatever scrolls the score to show something goes through `carrying.bring_into_view`.

The page uses Stet's look, icons, dialog, menus, toasts, tooltips, shortcuts, uploads, undo and sortable, whose dragging also carries the syllables. Three parts that might have fitted were left:

- **panes,** since the score and the verses become one scrolling column on a phone.
- **zoomable,** since the score is laid out again for each width, and dragging in it moves syllables.
- **tabs,** since the tools follow what's chosen, and all the verses have to be seen together.
