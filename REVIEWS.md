# Reviews

## 2027-01-09, of 910e098

I used the built page in Chromium, with a mouse, keys and touch. About 2,700 random edits of 68 songs were read back off the score, and checked for the order of the syllables, whole words, pins, notes left out, small rests and the other verses' fits. No proved rule failed, and nothing panicked. I also tried printing six verses to PDF, the times of the tones, dead keys and an input method, two tabs, blocked storage, a file cut short, the page from before Leave out, a paste of 20,000 words and a tune of 8,000 notes.

### Bugs

**1. Clicking a note's head doesn't choose it, so the next tool changes another note.**

- **Input:** In Silent Night, choose the first note by clicking the blank space above it. Then click the black head of the fourth note, the E, and press *Delete the note*.
- **Right answer:** The E is chosen and deleted. The page says "Click a note to change it".
- **What it did:** The first note stayed chosen, and was deleted. None of the song's 45 heads that I clicked chose its note, and nor did a tap on a head at a phone's size. A click that lands on a staff line is lost too. Blank space round a note does choose it.
- It also spoils case 1 of the ticket on leaving notes out. A click on the pickup's head leaves *Leave out* disabled. If the D4 was chosen before, it's the D4 that verse 2 leaves out.

**2. A sideways drag near the foot of the window aims at the next line.**

- **Input:** Open Silent Night in a page area of 1366 × 768. Verse 3's "sae", in bar 6, is in full view. Drag it 30 px straight to the right, and let go.
- **Right answer:** It's pinned to the second half of its own note, as the same drag does at 1366 × 1200.
- **What it did:** The score moved up 52 px during the drag, which put the pointer on the line below. The drop was refused with "The pins would leave some notes with too many syllables, or too few." The same happened to "bairn", "ie" and "sma."

**3. A syllable that's let go over the tools is pinned to a note that's out of sight.**

- **Input:** Open Silent Night at 1400 × 900. Drag verse 1's "scher", in bar 9, down onto the strip of tools, and let go at (150, 850).
- **Right answer:** Nothing changes, as with any other drop off the score. No note or landing mark is under the pointer.
- **What it did:** It pinned "scher" to the first note of bar 10, on the line that's hidden behind the tools, with no notice. The verse went from "Fits" to a misplaced stress.

### For the owner to decide

I saw each of these. README.md already gives the first four.

- **A word can't reach across a note that's left out.** `faith-ful` on three notes, with the middle one left out, doesn't fit. And leaving out the middle note of a slur of three moves the next word onto the slur's last note.
- **The page from before Leave out drops the choices** at its first edit, with no notice. They're still gone once this page is back.
- **Deleting a selection can pass a pin on with no notice.** With "sun" pinned in `the sun is up`, deleting "un is " leaves the pin on "sup".
- **A very long tune freezes the page.** A keystroke took 0.08 s at 300 notes, 0.7 s at 2,000 and 12 s at 8,000.
- **A dash with no spaces doesn't part two words.** `*grace—how *sweet it` is read as three syllables, with "grace—how" on one note, and the card says "Fits". Printed verse often has such dashes. An ellipsis does the same.
- **Undo keeps 200 steps,** and nothing says so. A verse is deleted with no question, and after 105 notes were entered and given lengths, it couldn't be had back.
- **Ctrl+Z in the title is the browser's undo, and can change a verse.** Delete a pinned word, click the title and press Ctrl+Z. The word comes back without its pin, and the focus jumps to its box.
- **Passing through a shorter time signature loses the pickup.** Going from 4/4 to 3/4 and back, as the arrow keys do in that list, turns a pickup of three quarters into none, with no notice.
- **A hand-written verse with no `"stet_version":2` loses its `left_out`** as it opens, with no notice.

## 2027-01-09, of 91518fd

The code is the same as in the review above, so I looked elsewhere, in the built page in Chromium. I read the notation on the sheet, and followed the ball on phones, a tablet and laptops. I also tried keys inside dialogs, menus, lists and the verses' handles, Russian and French keyboards, typing round a pin in five scripts, coming Back to a page after another tab's edit, full storage, a file with a byte order mark, undoing Open, and printing 12 and 24 verses and in dark mode. About 6,200 random steps, most of them during the preview, mixed edits with unfinished drags, the open sheet and saves from another tab. None logged an error.

### Bugs

**1. A slur from F♯ to F♮ over a barline is printed as a tie, so the sheet gives the wrong note.**

- **Input:** In a new song, play D4, E4, G4, F♯4 and F4, press *Slur*, and play E4 and D4. Type `sing we all night-ly now`, and open *Print sheet*.
- **Right answer:** The F in bar 2 has a natural sign. Without one, a curve between two heads in the same space is a tie, which carries the sharp over the barline.
- **What it did:** The score and the sheet show F♯ and a curve to a bare F, which is how the page itself writes one F♯ half note that's tied over that barline. So singers hold F♯, while the preview plays F♯ and then F♮ (370 and 349 Hz).

**2. On a phone, the tools cover the words that are being sung.**

- **Input:** Open Silent Night on a touch screen with a page area of 360 × 640. Pick verse 3, and tap *Sing along*.
- **Right answer:** The page scrolls so that the ball and the lit syllable can be seen, as it does at 412 × 780 and 1366 × 650.
- **What it did:** From the second line, it stopped scrolling too soon, and the tools cut off the lower half of verse 3's words. The same happened at 375 × 667, 360 × 740 and 390 × 700. At 320 × 568, and on a phone held sideways at 667 × 320, the ball and the lit syllable were wholly behind the tools for the whole song, even in verse 1.

### For the owner to decide

I saw each of these. README.md already gives the first.

- **"--" typed as a dash joins two words, and isn't printed.** With `*Come *home--` and `*Come *soon` on two lines, and two phrases of two half notes, the card speaks of the word "home-Come", and the second "Come" is sung before the breath. `home -- come` in the middle of a line loses its dash too.
- **Space repeats the tool that was last clicked,** though Help says that it sings along. Click *Delete the note* and press Space, and a second note is deleted. After a click on the piano, Space adds a note.
- **A verse that lacks a whole line can say "Fits".** Silent Night's English verse does without its first line, or its second. Without any other line, it says "Ends early".
- **A stress on a weak beat isn't reported if its note is short.** In 4/4, `*one` on beat 2 is misplaced on a quarter, and "Fits" on an eighth. README.md's rule doesn't mention length.
- **Slur forgets "never stretched onto".** Turn off *Stretching onto this note*, and press *Slur* twice. Stretching is allowed again, with no notice.
- **An accidental's spelling can't be chosen.** In G major, ♭ on an E writes D♯. Transposing up and down again turns G♭ major into F♯ major.
- **Hebrew punctuation is drawn before its syllable,** on the right.
- **Undoing *Add a verse* from its box leaves the keys to the tune.** Typing "bad" next added three notes.
- **The preview drags on a slow device.** With the processor slowed four times and six verses, it fell 0.4 s behind in the first 46 notes of a tune of 138, and 1.7 s in a tune of 322. No note was dropped.
