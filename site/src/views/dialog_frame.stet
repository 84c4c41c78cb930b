// What every dialog is drawn in. A dialog's own style sheet sets its `--dialog-width`.
import widgets/dialog as widget
import ../state/dialogs { Dialog }

pub view Frame(dialog: Dialog, children: view(), ...widget.Dialog) {
  <widget.Dialog class="dialog-frame" on.close={dialogs.close(dialog)} ...>
    children()
  </widget.Dialog>
}

// A frame that begins with its title, and a button that closes it.
pub view TitledFrame(
  dialog: Dialog,
  title: Str,
  way_out: Str = "Close",
  children: view(),
  ...Frame,
) {
  <Frame dialog={dialog} aria-label={title} ...>
    <header>
      <h2>{title}</h2>
      <button autofocus on.click={dialogs.close(dialog)}>{way_out}</button>
    </header>
    children()
  </Frame>
}
