import widgets/dialog
import widgets/toasts
import widgets/tooltips
import ./state/carrying
import ./state/editor
import ./state/keys
import ./state/library
import ./state/synthesizer { Synthesizer, WebAudio }
import ./views/dock { Dock }
import ./views/heading { Heading }
import ./views/score { Score }
import ./views/top_bar { TopBar }
import ./views/verses { Verses }

with Synthesizer = WebAudio {}

view Page() {
  <div class="app" on.keydown={keys.press(event)} on.mount={keys.watch_clicks()}>
    <div class="top-bar"><TopBar/></div>
    <main id="song" tabindex="-1">
      if editor.is_unreadable {
        <p class="alert warning" role="alert">
          "The song that was saved in this browser couldn’t be read. An edit will replace it, so download it first if you want to keep it. The song below is a sample. "
          <button class="small" on.click={library.download_saved_text()}>
            "Download the saved text"
          </button>
        </p>
      }
      <div class="paper">
        <Heading/>
        <Score/>
      </div>
    </main>
    <section
      id="dock"
      class="dock"
      aria-label="Tools"
      style.min-height={if carrying.dock_height is some(height) { "{height}px" } else { none }}
    >
      <Dock/>
    </section>
    <div class="verses"><Verses/></div>
    <dialog.ConfirmDialog/>
    <toasts.ToastList/>
    <tooltips.Tooltips/>
  </div>
}
