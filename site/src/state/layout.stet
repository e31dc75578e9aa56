// The score as it's laid out for this window.
import ../engraving/engraving { engrave }
import ./editor

var window_width = Window.size().0

// These follow the columns and the padding in app.css. The drawing is scaled to fit, so they only
// have to be close.
live room = if @window_width >= 960 { @window_width - 470 } else { @window_width - 30 }

pub live lines = engrave(editor.tune, editor.settings, editor.refrain, F64(@room.clamp(480, 920)))

task follow_window {
  loop {
    await Window.wait_for(["resize"])
    @window_width = Window.size().0
  }
}
