import widgets/dialog
import widgets/shortcuts
import ../state/commands

pub view HelpDialog(on.close) {
  <dialog.Dialog class="help" aria-label="How it works" on.close={on.close()}>
    <div class="row">
      <h2>"How it works"</h2>
      <button class="end" on.click={on.close()}>"Close"</button>
    </div>
    <p>
      "Enter a tune and its breaths, and then type the verses. Each is fitted as you type. If you’d sing it differently, drag a syllable to the note that you want."
    </p>
    <div class="columns">
      <div><TypingHelp/></div>
      <div><ScoreHelp/></div>
    </div>
    <RefrainHelp/>
    <LeavingOutHelp/>
    <h3>"Keys"</h3>
    <p>"Tab stops on the piano. There, Left and Right pick a key, and Enter adds its note."</p>
    <shortcuts.Sheet class="keys" commands={commands.all}/>
  </dialog.Dialog>
}

view TypingHelp() {
  <h3>"Typing a verse"</h3>
  <ul>
    <li>
      <code>"twin-kle"</code> " is two syllables of one word. No breath will fall between them."
    </li>
    <li><code>"a-*way"</code> " has its stress on “way”. A word with no star sits on any beat."</li>
    <li><code>"mi_a-mor"</code> " sings “mi a” as one syllable."</li>
    <li><code>"a=nochd"</code> " is a break whose hyphen is part of the spelling."</li>
    <li>
      <code>"so -"</code>
      " has a dash. Hyphens that stand alone, first or last on a line, are shown as typed and join nothing. Any other hyphen joins, even in "
      <code>"A - maz - ing"</code> "."
    </li>
    <li>
      <code>"grace—how"</code>
      " is two words. An em dash, an en dash or an ellipsis (“…” or three dots) between two words ends the first, as if a space followed it. No other sign does, and nor do hyphens, so "
      <code>"a--way"</code> " is one word."
    </li>
    <li>"A new line prefers to start after a breath."</li>
  </ul>
}

view ScoreHelp() {
  <h3>"Reading the score"</h3>
  <ul>
    <li>"A dot over a note marks a strong beat, and a comma marks a breath."</li>
    <li><strong>"Bold"</strong> " syllables are stressed."</li>
    <li>
      <strong class="clash">"Red"</strong>
      " ones are stressed on a weak beat, or light on a strong one."
    </li>
    <li>"Small notes show a note that’s divided for that verse alone."</li>
    <li>"A small rest shows a note that its verse leaves out."</li>
    <li>"A dashed slur is a stretch that only some verses make."</li>
  </ul>
}

view RefrainHelp() {
  <h3>"A refrain"</h3>
  <ul>
    <li>
      "Choose a note and press " <strong>"Refrain"</strong>
      " to give its phrase to the refrain, or back to the verses. A phrase runs between breaths or rests, and there’s always a breath where the two parts meet."
    </li>
    <li>
      "Type all of the refrain’s passages in its own box, in order, and leave them out of the verses. It’s written once, in "
      <em>"italics"</em> ", and sung with every verse."
    </li>
    <li>
      "A syllable can only be pinned to its own part’s notes. If a pinned note changes part, remove the pin or change the note back."
    </li>
  </ul>
}

view LeavingOutHelp() {
  <h3>"A note that one verse doesn’t sing"</h3>
  <ul>
    <li>
      "Pick the verse beside "
      <strong>"Sing along"</strong>
      ", choose the note and press "
      <strong>"Leave out"</strong>
      ". That verse is silent there, and is fitted to the notes that it has left. Press it again to give the note back."
    </li>
    <li>
      "It’s a rest for that verse, so no word or stretch reaches across it, and no syllable can be pinned to it. The refrain’s notes can’t be left out."
    </li>
  </ul>
}
