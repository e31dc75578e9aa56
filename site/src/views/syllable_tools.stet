// The tools for the chosen syllable.
import icons { Icon }
import ../fitting/setting { Setting }
import ../fitting/wording { describe_syllable, part_name }
import ../state/editor
import ./tool { Tool }

pub view SyllableTools(set: Setting, at: Int) {
  syllable = set.syllables.get(at) else return
  target = if editor.tune.has_refrain() {
    "any note of {part_name(set.part())}"
  } else {
    "any note"
  }

  words = if set.stanza == :refrain { "the refrain" } else { "this verse" }

  <p class="guide" role="status"><strong>{describe_syllable(set, editor.tune, at)}</strong></p>
  <div class="tools">
    <div class="tool-group">
      <Tool does={:nudge(-1)}><Icon name={icons.arrow_left}/>"Earlier"</Tool>
      <Tool does={:pin} is_on={set.is_pinned(at)}><Icon name={icons.pin}/>"Pin"</Tool>
      <Tool does={:nudge(1)}>"Later"<Icon name={icons.arrow_right}/></Tool>
    </div>
    <div class="tool-group">
      <Tool does={:stress} is_on={syllable.stress == :stressed}>
        <Icon name={icons.asterisk}/>"Stressed"
      </Tool>
    </div>
    <div class="tool-group"><Tool does={:deselect}>"Deselect"</Tool></div>
  </div>
  <p class="guide">
    "Drag it to {target}, or between two notes to divide the first. It’s pinned where it lands, and the rest of {words} is fitted around it."
  </p>
}
