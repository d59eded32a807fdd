import site
import widgets/dialog
import widgets/toasts
import widgets/tooltips
import ./state/library
import ./state/opening
import ./state/viewport
import ./views/corrections_dialog { CorrectionsDialog }
import ./views/link_dialog { LinkDialog }
import ./views/mark_dialog { MarkDialog }
import ./views/masthead { Masthead }
import ./views/open_dialog { OpenDialog }
import ./views/workspace { Workspace }

// The page works from whatever folder it's copied to.
const config = site.Config { base: "./" }

view Page() {
  <div
    class="app"
    on.paste={open_dialog.hear(event)}
    on.keydown.escape={viewport.show_all()}
    on.drop={open_dialog.attach(event.files)}
  >
    <Masthead/>
    if opening.is_busy or library.chat.messages.is_empty() {
      <p class="busy" role="status"><span class="spinner"></span>"Untangling…"</p>
    } else {
      <Workspace/>
    }
    <OpenDialog/>
    <LinkDialog/>
    <MarkDialog/>
    <CorrectionsDialog/>
    <dialog.ConfirmDialog/>
    <toasts.ToastList/>
    <tooltips.Tooltips/>
  </div>
}
