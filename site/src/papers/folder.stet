// The dialog that each of the king's papers opens in.
import icons { Icon }
import widgets/dialog

pub view Folder(label: Str, on.close, children: view(), is_wide: Bool = false) {
  <dialog.Dialog class="paper" class.ledger={is_wide} aria-label={label} on.close={on.close()}>
    children()
    <button class="ghost icon shut" aria-label="Close" on.click={on.close()}>
      <Icon name={icons.x}/>
    </button>
  </dialog.Dialog>
}
