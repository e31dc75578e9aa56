# Fitting Verses to Tunes

This page is for someone who translates songs, and needs every verse to sit well on one melody. It spreads each verse's syllables over the notes, stretching a syllable or dividing a note where that sings better. It points out misplaced stresses and words that a breath would break. She can then sing along, pin corrections, and print a sheet with the verses aligned.

It's proved that in a verse that fits, every syllable is sung once and in order, that pins are kept, that no breath falls inside a word, and that dividing a note changes no bar's length and no other verse. Reading the typed words, choosing the best fit, drawing and playing are only tested. [What is proved](#what-is-proved) and [What is only tested](#what-is-only-tested) have the details.

## Starting it

The page runs in the browser, with no server, and has only been tried in Chromium. It's written in Stet, whose pages are experimental. Run the first of these commands, and open the address that it prints.

    stet run --watch                  # serves the page, and needs Node 22.15 or later
    stet prove --thorough             # proves the claims
    stet test --thorough --scripts    # runs the tests, some of which need Chromium
    stet release                      # writes the site to site/dist

## A first song

1. Click *Songs*, and then *New song*.
2. Press these keys, without the spaces, to enter the tune. A letter adds a note, 4 makes it a half note, 3 makes it a quarter, and the comma marks a breath.

       e d c d e e e 4 , d 3 d d 4

3. Type this in the box for verse 1. A `-` goes between syllables, a `*` before a stress, and a new line at each breath.

       *Mar-y had a *lit-tle *lamb,
       *lit-tle *lamb

4. Click *Add a verse*, and type this in its box.

       *Fleece as *white as *snow,
       *white as *snow

   Both cards say "Fits". The first counts "10 syllables", and the second "8 syllables · 2 stretched", since "white" and the "as" after it each take two notes.
5. To hold "Fleece" instead, click the first "as" under the staff, and then *Later*. That pins it to the third note, and the rest of verse 2 is fitted round it. Its card now counts "8 syllables · 2 stretched · 1 pin", and verse 1 hasn't moved. Dragging a syllable to a note pins it too.
6. Click *Print sheet*. It shows both verses under the tune, with two dashed slurs and the footnote "A dashed slur is for some verses only."

[A test](site/src/readme.tests) follows these steps. *Sing along* plays a verse with a bouncing ball, *Songs* has some samples, and *Help* lists the keys and the other marks.

## The rules

A song has two *parts*, which are its verses and its refrain. A *fit* says what one verse, or the refrain, sings on each note. The promises that every fit keeps are under [What is proved](#what-is-proved).

### The tune

- A tune has one key and one time signature, on the treble staff from G3 to C6. It has no triplets or repeat signs.
- The piano and the letters A to G add notes, and a note's length is set after it's added.
- A rest counts as a breath, and a syllable isn't stretched across either.
- *Slur* makes a note carry on the syllable before it, and *Allow…* can stop a note from being divided or stretched onto.
- A note divides in two, evenly or, if it's dotted, long and then short. Any note but a sixteenth or one that's slurred onto may be divided until she says otherwise. That permission belongs to the tune, so changing it refits every verse.

### Typing the words

- Any kind of space ends a word. Invisible characters aren't sung, and don't end one.
- A hyphen joins two syllables of a word, even in `A - maz - ing` or `a--way`. But one hyphen, or a run of them, that stands alone and is first or last on its line is a dash. It's shown as typed, and otherwise read as "—" is. In `so - -`, the first joins and the second is a dash.
- An em dash, an en dash or an ellipsis ("…" or three dots) between two words ends the first, as if a space followed it. So `grace—how` is "grace—" and "how". Of several, the last ends the word, so `grace——how` is "grace——" and "how". No other sign does this, so `col·la` is one syllable.
- A dash or an ellipsis that has a space, a hyphen or no word on either side stays with the word that it touches, as in `oh —how`.
- An "&" or "⁊" that has no letters with it is a syllable. Any other sign that stands alone is punctuation, and gets no note.

### Fits and stresses

- Each verse is fitted as it's typed. One that can't keep the promises isn't set at all. Its card says why, and it's left off the sheet with a warning.
- A verse that's much too short ends early, and its card counts the notes that are left.
- A stress is misplaced if a starred syllable is on a weak beat, or its neighbor in the same word is on a strong one. A short note on a weak beat isn't reported, so in 4/4 a star on beat 2 is misplaced on a quarter note, but not on an eighth. The neighbor may have a strong beat later in a bar if the star has a first beat. A word with no star suits any beat.

### Pins

- Dragging a syllable pins it to a note, or between two notes to divide the first. *Earlier* and *Later* nudge it to the nearest place that works.
- A syllable can't be pinned to the other part's note, or to one that its verse leaves out, and a nudge passes over those. If a pinned note then changes part or is left out, the pin is kept. It blocks its own words until she removes it or changes the note back.
- A pin stays on its syllable while that's respelled, joined or split a key at a time. Capitals, stars and the punctuation round a syllable don't make it a different one.
- If one syllable is typed or pasted over with one other, that takes its pin, with a notice.
- A pin is deleted, with a notice, if its syllable or its note is, or if it can't be placed after an edit. Undo brings it back.
- After a paste, pins stay on the syllables that are still there in the same order. Between like ones, that in the same line and place is preferred. That's a guess, so if a paste adds or removes a line beside a like one, or a syllable beside a like one, a pin may go to the wrong one of them, with no notice.

### The refrain

- A song has one refrain, in any number of passages. Each note belongs to it or to the verses, and a rest to neither.
- *Refrain*, or Shift+R, moves the chosen note's whole phrase from one part to the other. It changes no words and no pins, and does nothing on a rest.
- A new note joins the part of the last pitched note before it, or else the verses. One that's inserted before a note joins that note's.
- Where the two parts meet there's always a breath, with or without a mark. If a rest lies between them, it's the breath, and no comma is added. *Breath* shows and changes only her own mark. A breath that has no mark goes once the parts no longer meet there, and the two phrases become one.
- The refrain's words are typed once, on its own card above the verses'. If it has no notes and she empties it, the card stays until she leaves its box, so that her next letters don't add notes.
- Each verse is fitted to the verses' notes alone, and the refrain to its own, by the same rules. So every verse sings the refrain alike, and neither part's words or pins can change the other's fit. Beats and bars are still the whole tune's.
- The refrain is written once, in italics, with "Refrain" over the start of each passage. It shares the first verse's row, or has the only row on a line that has no verse's notes. If that verse doesn't fit, its notice moves clear of the refrain, or is left off a line that has no room for it.
- A refrain that doesn't fit leaves its notes wordless, though they still have "Refrain" over them. Its notice is only on the lines that it has to itself. The verses are still shown, played and printed. The sheet warns that the refrain is left off, as it does of one that has words and no notes.

### Notes that are left out

- *Leave out*, or L, makes the verse that's picked beside *Sing along* silent on the chosen note, or gives the note back. It works on any of the verses' notes, and not on a rest or the refrain's. Only she chooses them, and each press is one step of Undo.
- The note is a rest for that verse in every way, and changes no other verse's fit and no note's place in time. No word is broken by it and no syllable is stretched across it, so a verse that would need that doesn't fit, and its card names the word. It cuts a slur for that verse, so the slur's next note takes a new syllable, and the slur is dashed.
- The verse's card counts the notes that are left out, and doesn't say that they have no words.
- The note stays on the staff. A verse that fits has a small rest of the same length under it, in its own row, and a sheet that shows one explains it in the footnote. A tied note gets one small rest, under its first head.
- The choice stays with its verse and its note through every edit, goes when either is deleted, and is saved with the song. While the note is the refrain's, every verse sings it, and the choice isn't shown or counted. It holds again once the note is the verses'.

### The score and the sheet

- The sheet has the verses that she ticks, and the refrain whichever those are, in normal or large print.
- The score and the sheet, read as a musician reads them, give the pitches that the preview plays.
- Where a solid or dashed slur joins two different pitches on one line or space, the second always shows its sharp, flat or natural, even after a barline. The slur goes round that sign.
- A tied head has no sign. If its tie carries an accidental over a barline, the tie is a curve of its own, and any slur to or from that note meets it. Any other tie is drawn as a part of such a slur.
- Words keep clear of low notes, and small notes keep clear of the music, their own words and the verse above. A row moves down only on a line where something is in its way.

### Singing along

- The preview plays the chosen verse and the refrain in the tune's order, and the ball goes to the refrain's row for that. A verse that doesn't fit can't be sung along with, even from a syllable of the refrain.
- With a syllable chosen, it starts from that syllable's phrase in the tune, whatever the verse leaves out.
- Where the verse carries one syllable over neighboring notes of one pitch, by a slur or a stretch, they sound as one tone, which only fades within its last note. A new syllable or a new pitch is struck, and so is each note after the verse's end.
- On a note that the verse leaves out, nothing sounds and nothing is lit. The ball moves on through it, as it does through a rest.
- The ball waits while the tab is hidden, but a tone that has begun plays out.

### The pointer and the keys

- A click or a tap chooses a note or a rest, whether it lands on its own marks, on a staff line or on the blank space round it. Any head of a tied note chooses it.
- The score holds still from the press on a syllable to its drop, even in singing along, unless she scrolls it herself. Choosing with the arrow keys brings the choice into view.
- A drop only pins to a note that she can see, or whose place in the syllable's row she can see. Over the tools, the top bar or a notice, it does nothing.
- After a click on a button, Space starts or stops the singing, or does nothing if the verse doesn't fit. It never presses that button. A button that she reaches by the keyboard takes Space, and so do fields, open menus and dialogs. So does a verse's handle, once the arrows have moved its verse.
- The piano is one stop for Tab, at first on C4 and then on the key that last had the focus. There, Left and Right move by a semitone, and Enter adds the note. After a click on the piano, the arrows move the choice in the score, until the next Tab.

### Undo

- Undo keeps 200 steps. It takes back a run of typing, or a run of deleting, as one step, and typing over a selection is a step of its own.
- In a verse's box, Ctrl+Z is the page's Undo. In the title it's the browser's own, which can bring back a verse's word without its pin.
- After she undoes *Add a verse*, the letters that she types add notes.

### Saving and opening

- The browser keeps one song. *Songs* saves it to a file that's named after its title, or "Song.json" if it has none.
- If the song in the browser can't be read, the page shows a sample and a warning, whose button downloads the saved text exactly as it is. That text stays in the browser until an edit replaces it.
- A saved verse has `"stet_version":3`, which no older page can read. One with 2 is from before a dash ended a word, and one with none is from before "&" was sung. Such a verse keeps its words and any notes that it left out. Its pins are counted again as it opens, and stay on their syllables and notes, so a pin on "grace—how" goes to "grace—". The "how" or the "&" needs a note too, so the verse may no longer fit.
- A file that was written by hand is mended as it opens, with no notice. It loses any pin on a syllable or a note that isn't there, any second pin on a syllable, and any choice to leave out a note that isn't there. If a verse has no version, it loses all of those choices. A file in which a verse leaves out the same note twice isn't read as a song.

## Known limits

- A song's size has no limit, but a long one is slow. In two sets of measurements, a keystroke took 35 to 50 ms with 120 notes and six verses, and 85 to 150 ms with 300 notes, or up to a second in a verse there that 60 pins block. A file of 8,000 notes freezes the page for 12 to 20 seconds, and again on each reload and keystroke.
- On a small phone, the tools can cover the words that are being sung. The preview falls behind on a slow device.
- A shorter time signature cuts a long pickup, and going back doesn't restore it. *Slur* forgets that a note was never to be stretched onto.
- A verse that lacks a whole line can still say "Fits".
- An accidental's spelling can't be chosen, and Hebrew punctuation is drawn on the right.
- A slur can touch an accidental, unless that's the one that tells it from a tie. The rows allow for one accent over a capital, so a stack of marks can reach a small note.
- A syllable's width is estimated, and not measured. Any letter that isn't Latin, Greek or Cyrillic is given 1.7 em, which covers Inuktitut's widest, and an unusual capital is given as much as a W. So a narrow script, such as Hebrew, is spaced loosely and takes more lines. A syllable may still touch the next if the font draws it over half an em wider than its estimate, as it might "щщщщ" in bold.

## What is proved

A proved rule holds for every input, and not just for those that a test tries. Where a part of one is only tested, it says so.

**Fitting** has its claims in [promises.stet](site/src/fitting/promises.stet) and [fits.stet](site/src/songs/fits.stet). These hold for every verse and for the refrain, whatever the tune, the syllables and the pins. The other part's notes count as rests, and so do any that a verse leaves out. A breath or a rest cuts a slur.

- In a fitted verse, every syllable is sung once, in order, and every pin is kept.
- A fit never puts a breath or a rest between two syllables of a word.
- A stretch carries on the syllable just before it, and never across a breath or a rest.
- No syllable begins on a slurred note, and a verse doesn't end partway through a slur.
- A note that isn't a rest is only left without words after the verse's end.
- Nothing is sung on a rest. A note is only divided or stretched onto if it allows that, and only divided to carry two syllables. Every length but a sixteenth has a way to divide.
- Dividing a note never changes the length of its bar. In every fit, each note begins and ends when it does in the tune.
- Dividing a note never changes how another verse is sung. A verse's fit depends only on the tune and that verse.
- A verse is only said not to fit if no way of singing it keeps all of these promises.

**The refrain** has its claims in [fits.stet](site/src/songs/fits.stet), [tune.stet](site/src/music/tune.stet) and [performance.stet](site/src/fitting/performance.stet).

- A verse or a refrain that fits only has words on its own part's notes. No word is broken where the parts meet, even if no breath is marked there.
- Each part is fitted to its own notes as they're written, apart from that breath and any notes that are left out.
- No verse's words or pins can change the refrain's fit, and the refrain's can't change a verse's.
- When a verse and a refrain that both fit are sung together, each is sung on its own notes, in the tune's order. So every verse sings the refrain alike. That together they leave no gap is only tested.
- *Refrain* gives one whole phrase to the other part, and changes nothing else in the tune.

**Notes that are left out** have their claims in [fits.stet](site/src/songs/fits.stet), [renumbering.stet](site/src/songs/renumbering.stet), [verse.stet](site/src/songs/verse.stet), [tune.stet](site/src/music/tune.stet) and [tones.stet](site/src/fitting/tones.stet).

- No syllable of a verse begins on a note that it leaves out, or is stretched onto one. No note moves in time.
- Such a note is given no tone, and no other tone is held through it. That the preview is silent there is only tested.
- Leaving a note out changes no other verse's fit, nor the refrain's. It adds or takes away just that choice, and changes no words and no pins.
- A verse that leaves nothing out is fitted to all of the verses' notes, and the refrain always to all of its own.
- A note counts as left out exactly when she has chosen it for that verse and it's now one of the verses' notes.
- Retyping and pinning leave the choices alone. Adding or deleting a note leaves each on its note, except that a deleted note's goes with it, and a new note isn't left out. Moving or deleting a verse, and the other edits of the tune, are only tested.

**Pins and edits** have their claims in [pins.stet](site/src/songs/pins.stet), [renumbering.stet](site/src/songs/renumbering.stet) and [verse.stet](site/src/songs/verse.stet). These hold for the refrain as for a verse.

- A pin is refused exactly when the verse can't be sung with it and the pins on its other syllables. A refused pin changes nothing. One that's taken leaves the tune, the words and the other syllables' pins as they were, in every verse and the refrain.
- Removing "the pins in the way" leaves a verse that fits, and none of those pins could have stayed with the rest.
- Adding or deleting a note leaves every pin on its syllable and its note, except that a deleted note's pins go with it.
- Retyping a verse never moves a pin to another note, or leaves two on one syllable. Pins before the first changed syllable and after the last stay on their syllables. Where syllables repeat, as in "la la la", telling which one was added or deleted is only tested.
- A pin only passes to a syllable that's spelled differently if the edit did away with one of the old spelling and brought in one of the new. That's checked on every call, and a pin that fails the check is deleted.
- When a pin passes to another spelling, the edit reports it for a notice, unless it only added or only deleted text at the caret.

**Files** have their claims in [opening.stet](site/src/songs/opening.stet). These begin once a file's JSON has been read as a song. Writing and reading the JSON are only tested, so it isn't proved that a saved song comes back the same.

- Any song with a verse opens. It keeps its title, its credit and its tune, except that a pickup of a bar or more is shortened.
- Each verse and the refrain keep their words. Windows line ends, and any other carriage returns, are changed, and how is only tested.
- Every syllable that had a pin on a note that exists keeps one such pin. No other pin is kept.
- Each verse leaves out just the notes that it did, of those that exist, and the refrain leaves out none.
- No two verses have the same id.

**Older songs** have their claims in [older_verses.stet](site/src/songs/older_verses.stet). In a song that was saved before "&" counted as a syllable, each pin stays on its syllable and its note. In one from before a dash ended a word, each stays on its note, and on the syllable that begins where its own did. Only a pin that was on no syllable is lost. Finding where the syllables begin is only tested, and so is that this is done once, and just to those songs.

**Ties in the preview** have their claims in [tones.stet](site/src/fitting/tones.stet). A tone has its note's pitch, and a rest has no tone. Notes are tied exactly when they're neighbors in one part with the same syllable and pitch. When the tone starts and how long it lasts are only tested.

### Where the proofs stop

- They start from the syllables that are found in the typed text, and end at the fit. Finding the syllables and words, comparing their spellings, drawing and playing are only tested.
- They allow any fit that keeps the promises, however awkward. Choosing the best one and finding misplaced stresses are only tested.
- They're about the edits themselves. That a click, a drag or a key makes the right edit, on the note that she meant, is only tested.
- They don't rule out the page stopping with an error. That an edit is given a verse or a note that exists is checked as it runs.

## What is only tested

- **The typed text** is read into syllables, ends of words and lines, dashes and stresses. That's tested on generated verses with each kind of separator, and on Unicode's lists of spaces, dashes, signs and invisible characters.
- **The fit is the least awkward one** by the scores in [costs.stet](site/src/fitting/costs.stet). It's compared with trying every alignment of short tunes, and with how the samples are usually sung. Tests also check which stresses are called misplaced, and the reason that's given when a verse doesn't fit.
- **A pin follows the changed part of a verse,** with the right notices. Generated pastes, and words that are typed and rubbed out a key at a time, are compared with where the edit says each pin belongs. That includes pastes over lines whose syllables are all alike.
- **A nudge goes to the nearest place that a drag could,** on generated tunes.
- **Each syllable is drawn once and in order,** on generated tunes with pickups, rests, slurs and notes that are divided across a barline. The layout is checked for each syllable's moment and bar, for hyphens and breaths, and for where the ball lands. Tunes of up to 12 notes are also read back off the screen and the sheet.
- **The refrain is drawn and followed as its rules say.** Generated tunes check its syllables, its row, its headings, the breaths at its ends, that no hyphen or line runs under the other part's notes, and where the ball lands. Which part a new note joins, the cards, and singing from a chosen syllable are tested on examples.
- **A verse that fits has a small rest for each note that it leaves out,** at that note's moment and with its length, on generated tunes. The button, the tally, the footnote, and that such a note is silent and unlit are tested on examples.
- **The written pitches are the tune's.** The layout of generated tunes is read as a musician would read it, in any key and meter.
- **The marks don't touch.** They're measured in Chromium, at every pitch and in short generated songs with and without a refrain or notes that are left out, on the screen and both sizes of sheet. So are the letters of nine scripts, in whatever fonts the machine has, and examples of a slur with the sign that tells it from a tie.
- **The preview sounds each note at its pitch, at its time and for its length,** to within a frame, for every pitch and length and on generated tunes. [A script](test/sound.mjs) also records the built page and measures the tones in the samples. It needs Node.
- **A click chooses the note under it.** That's tested in Chromium, on each head of Silent Night, on the marks of every length of note, and in short generated tunes.
- **The score holds still under a drag,** and a drag only aims at what can be seen. That's tested in Chromium, at the top and the foot of three sizes of window, and while the ball goes out of sight.
- **The keys go where they should.** Space only sings after a click on each of the page's buttons, and no shortcut changes the notes from inside a field or a menu. The piano is tested on generated runs of keys and clicks.
- **Undo can reach all that a box has held,** for each pair of kinds of edit.
- **A generated file can be opened and edited** without a panic, and text that can't be read is downloaded unchanged.
- The rest of the score and the sheet, the ball's timing, dragging, Undo and saving are tested on examples.

## The code

The code is in site/src. The first four of these folders have no vars or views, so their rules can be proved or tested without a page.

- `music/` has pitches, meters and tunes.
- `fitting/` fits one *stanza*, which is a verse or the refrain. The outcome is a `Setting`, which says whose words it has, how they're sung, and which notes are closed to them.
- `songs/` has the song as it's saved, its fits and its edits. A stanza is fitted to `Verse.own_tune`, in which its closed notes are rests.
- `engraving/` lays out a score, as lines that have a row for each stanza on them.
- `state/` has what the page knows and does. There, keys.stet says who gets a key, and scrolling.stet has all the scrolling that the page does by itself.
- `views/` draws the page. The sizes of its marks are repeated in engraving/sizes.stet.

A saved pin counts syllables, so read the warnings in [lyrics.stet](site/src/fitting/lyrics.stet) before you change what counts as one. A module's tests are beside it, and the page's are at the top of site/src, where they share helpers.tests.

The page uses Stet's look, icons, dialog, menus, toasts, tooltips, shortcuts, uploads, undo and sortable, whose dragging also carries the syllables. Three parts that might have fitted were left:

- **panes** was left because the score and the verses become one scrolling column on a phone.
- **zoomable** was left because the score is laid out again for each width, and dragging in it moves syllables.
- **tabs** was left because the tools follow what's chosen, and all the verses have to be seen together.
