// The frame for each of the shop's dialogs. A dialog can hide the top bar, so it needs a sign of
// its own while the season isn't saved.
import widgets/dialog
import ./save_sign { SaveSign }

// Leave out the Close button only if the children have a way out, such as a Cancel button.
pub view ShopDialog(
  heading: Str,
  children: view(),
  has_close_button: Bool = true,
  on.close,
  ...dialog,
) {
  <dialog.Dialog class="shop-dialog" on.close={on.close()} ...>
    <header>
      <h2>{heading}</h2>
      if has_close_button {
        <button class="small" on.click={on.close()}>"Close"</button>
      }
    </header>
    <SaveSign/>
    children()
  </dialog.Dialog>
}
