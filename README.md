# Fitting Verses to Tunes

A sing-along editor for people who translate songs. It spreads each verse's syllables over one melody, stretching a syllable or dividing a note where that sings better, and points out misplaced stresses and words that a breath would break. It runs in the browser, with no server.

It's written in Stet, whose pages are experimental. It has only been tried in Chromium.

    stet run --watch                  # serves the page, and needs Node 22.15 or later
    stet prove --thorough
    stet test --thorough --scripts    # some tests need Chromium
    stet release                      # writes the site to site/dist

## Using it

1. **Enter the tune** with the piano or the letters A to G, and set each note's length after you add it. Mark the breaths. *Slur* makes a note carry on the syllable before it, and *Allow…* can stop a note from being divided or stretched onto.
2. **Type the verses** with `-` between syllables, `*` before a stress, and a new line at each breath: `A-*maz-ing *grace`. Each is fitted as you type.
3. **Sing along** with the bouncing ball. With a syllable chosen, it starts from that phrase.
4. **Pin corrections** by dragging a syllable to a note, or between two notes to divide the first.
5. **Print the sheet,** with any of the verses, in normal or large print.

The browser keeps one song, and *Songs* saves it to a file or opens a sample. *Help* lists the keys and the other marks.

## The rules

### Proved

These hold for every tune, list of syllables and set of pins. They're stated in [promises.stet](site/src/fitting/promises.stet), [fitter.stet](site/src/fitting/fitter.stet) and [song.stet](site/src/songs/song.stet).

- In a fitted verse, every syllable is sung once, in order.
- Dividing a note never changes the length of its bar. A verse's sounds fill the tune exactly, and each stays within the time of its own note.
- Dividing a note never changes how another verse is sung. A verse's fit depends only on the tune and that verse, and pinning changes neither the tune nor another verse.
- A fit keeps every pin. Pinning a syllable keeps the pins on the others, and a pin that's refused changes nothing.
- A fit never puts a breath or a rest between two syllables of a word.
- Nothing is sung on a rest, and a note is only divided or stretched onto if it allows that.
- A verse is only said not to fit if no alignment meets the rules in [rules.stet](site/src/fitting/rules.stet).

The proofs are about calls that return. They don't rule out a panic.

### Only tested

- Reading the typed text into syllables, words and stresses.
- That the fit is the least awkward one by the scores in [costs.stet](site/src/fitting/costs.stet). It's compared with trying every alignment of short tunes, and with how the three samples are usually sung.
- Which stresses are called misplaced, and the reason that's given when a verse doesn't fit.
- That pins follow their syllables and notes through edits.
- The score, the ball, the sheet, dragging, Undo, saving and files.

No test listens to the sound, or drags with a finger.

## Where the brief was silent

- A stress is misplaced if a starred syllable is on a weak beat, or its neighbor in the same word is on a strong one. A word with no star suits any beat.
- A rest counts as a breath. A syllable isn't stretched across either.
- A note divides in two, evenly or, if it's dotted, long then short. Any note but a sixteenth or one that's slurred onto may be divided until you say otherwise. That permission belongs to the tune, so changing it refits every verse.
- A verse that can't keep the rules isn't set at all, and is left off the sheet with a warning. Its card says why. A verse that's much too short ends early, and its card counts the notes that are left.
- Deleting a syllable or a note deletes its pins, with a notice. So can pasting over a verse, for pins between the first and the last difference. Undo brings them back.
- A tune has one key and one time signature, on the treble staff from G3 to C6. There are no triplets or repeat signs.

## The code

In site/src, `music/` has tunes, `fitting/` fits a verse, `songs/` has the edits that move pins, and `engraving/` lays out a score. None of those has a var or a view. `state/` and `views/` are the page.

The page uses Stet's look, icons, dialog, menus, toasts, tooltips, shortcuts, uploads, undo and sortable, whose dragging also carries the syllables. Three parts that might have fitted were left:

- **panes,** since the score and the verses become one scrolling column on a phone.
- **zoomable,** since the score is laid out again for each width, and dragging in it moves syllables.
- **tabs,** since the tools follow what's chosen, and all the verses have to be seen together.
