// The verses and the refrain as they're typed, each with what the fitter has to say about it.
import icons { Icon }
import extra/sortable { Sortable }
import widgets/toasts
import ../fitting/setting { Setting }
import ../fitting/stanza { Stanza }
import ../fitting/wording { describe_stress, explain, summarize }
import ../songs/change { find_change }
import ../songs/pins { workable_pins }
import ../songs/verse { Verse }
import ../state/commands
import ../state/editor
import ../state/keys
import ../state/selection

fn position_of(id: Int) -> Int? { editor.current.verses.find_where(it => it.id == id) }

fn add_verse() {
  editor.change(song => song.add_verse())
  Window.focus("words-{editor.current.verses.size - 1}")
}

pub view Verses() {
  <aside aria-label="Verses">
    <h2>"Verses"</h2>
    <p class="hint">
      "Put "
      <code>"-"</code>
      " between syllables and "
      <code>"*"</code>
      " before a stress: "
      <code>"a-*maz-ing"</code>
      ". Start a new line at each breath."
    </p>
    <RefrainCard/>
    <Sortable
      class="cards"
      items={editor.current.verses}
      id={it => it.id}
      name={it => it.text.lines().first() else "Empty verse"}
      label="Order of the verses"
      by_handle_only={true}
      on.move={editor.change(song => value.apply(edit song.verses, it => it.id))}
    >
      view row(item) {
        if position_of(item.id) is some(at) { <VerseCard typed={item} at={at}/> }
      }
    </Sortable>
    <button on.click={add_verse()}><Icon name={icons.plus}/>"Add a verse"</button>
  </aside>
}

view VerseCard(typed: Verse, at: Int) {
  set = editor.settings.get(at) else return

  <div class="verse-card verse-{at % 6}" class.active={at == selection.verse}>
    <div class="top">
      <label for="words-{at}">"Verse {at + 1}"</label>
      <Verdict set={set}/>
      <button
        class="ghost icon small"
        aria-label="Delete verse {at + 1}"
        disabled={editor.current.verses.size == 1}
        on.click={editor.change(song => song.verses.retain(it => it.id != typed.id))}
      >
        <Icon name={icons.trash_2}/>
      </button>
    </div>
    <WordsBox typed={typed} stanza={:verse(at)} placeholder="*Twin-kle, *twin-kle, *lit-tle *star"/>
    <Report typed={typed} set={set}/>
  </div>
}

view RefrainCard() {
  // If the box went as she emptied it, the next letters that she typed would add notes.
  var is_typing = false

  typed = editor.current.refrain

  if not editor.tune.has_refrain() and typed.text.is_empty() and not @is_typing { return }

  <div class="verse-card refrain" class.active={selection.stanza == :refrain}>
    <div class="top">
      <label for="words-refrain">"Refrain"</label>
      <Verdict set={editor.refrain}/>
    </div>
    <WordsBox
      typed={typed}
      stanza={:refrain}
      placeholder="Fa la la la la, la la la la"
      on.focusin={@is_typing = true}
      on.focusout={@is_typing = false}
    />
    <Report typed={typed} set={editor.refrain}/>
  </div>
}

view WordsBox(typed: Verse, stanza: Stanza, ...textarea) {
  fn retype(text: Str, caret: Int) {
    var passed = 0
    field: editor.Field = if stanza == :refrain { :refrain } else { :words(typed.id) }
    editor.change_and_count_pins(
      song => passed = song.words(stanza).retype(text, caret: caret),
      burst: editor.typing(field, editor.current.words(stanza).text, text),
    )
    if passed > 0 {
      toasts.show(
        "That also moved {passed.with_noun("pin to a new syllable", "pins to new syllables")}."
      )
    }
  }

  fn undo_by_key(key: KeyEvent) {
    action = keys.undo_or_redo(key) else return
    key.prevent_default()
    before = copy editor.current.words(stanza).text
    commands.run(action)
    now: Stanza = if stanza == :refrain {
      :refrain
    } else {
      :verse(position_of(typed.id) else return)
    }

    after = editor.current.words(now).text
    if after == before { return }
    changed = find_change(before.bytes, after.bytes, after.size)
    Window.place_caret("words-{now.id()}", after.first_bytes(changed.new_end))
  }

  <textarea
    id="words-{stanza.id()}"
    spellcheck="false"
    autocapitalize="off"
    value={typed.text}
    on.input={retype(value, event.selection?.1 else 0)}
    on.keydown={undo_by_key(event)}
    on.focus={
      selection.clear()
      if stanza is :verse(at) { selection.choose_verse(at) }
    }
    on.blur={editor.end_burst()}
    ...
  ></textarea>
}

fn lacks_notes(set: Setting) -> Bool { set.stanza == :refrain and not editor.tune.has_refrain() }

view Verdict(set: Setting) {
  if set.syllables.is_empty() { return }

  clashes = set.misplaced_stresses(editor.tune).size

  if lacks_notes(set) {
    <span class="badge">"Has no notes"</span>
  } else if editor.tune.notes.is_empty() {
    <span class="badge">"Needs a tune"</span>
  } else if set.obstacle() is not none {
    <span class="badge danger">"Doesn’t fit"</span>
  } else if clashes > 0 {
    <span class="badge warning">{clashes.with_noun("misplaced stress", "misplaced stresses")}</span>
  } else if set.wordless_notes(editor.tune) > 0 {
    <span class="badge">"Ends early"</span>
  } else {
    <span class="badge success">"Fits"</span>
  }
}

// All that's under a box.
view Report(typed: Verse, set: Setting) {
  if lacks_notes(set) {
    <p class="remark">
      "The refrain has no notes. To give it a phrase, choose a note and press Refrain."
    </p>
  } else if not set.syllables.is_empty() and not editor.tune.notes.is_empty() {
    <Remarks set={set}/>
  }
  if set.obstacle() is not none and not typed.pins.is_empty() {
    <Unblock typed={typed} stanza={set.stanza}/>
  }
  <div class="bottom">
    <p class="tally">{summarize(set)}</p>
    if not typed.pins.is_empty() {
      <button class="link" on.click={editor.change(song => song.words(set.stanza).pins.clear())}>
        "Remove pins"
      </button>
    }
  </div>
}

view Remarks(set: Setting) {
  wordless = set.wordless_notes(editor.tune)

  if set.obstacle() is some(obstacle) {
    <p class="remark clash">{explain(obstacle, editor.tune, set)}</p>
  }
  for syllable in set.misplaced_stresses(editor.tune) {
    <button class="plain remark clash" on.click={selection.choose_syllable(set.stanza, syllable)}>
      {describe_stress(set, editor.tune, syllable)}
    </button>
  }
  if wordless > 0 {
    <p class="remark">"{wordless.with_noun("note has", "notes have")} no words yet."</p>
  }
}

view Unblock(typed: Verse, stanza: Stanza) {
  kept = workable_pins(editor.tune, stanza.part(), typed) else return

  <button class="small" on.click={editor.change(song => song.words(stanza).pins = kept)}>
    "Remove the {(typed.pins.size - kept.size).with_noun("pin", "pins")} in the way"
  </button>
}
