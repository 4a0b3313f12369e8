// The page's two kinds of dialog. Each begins with any warning of unsaved work, since it may hide
// the page's own, and then has its title.
import icons { Icon }
import widgets/dialog
import ./unsaved { UnsavedWarning }

// It's closed by its button, by Escape, or by a click outside.
pub view Dialog(title: Str, on.close, children: view(), ...dialog) {
  <dialog.Dialog aria-label={title} on.close={on.close()} ...>
    <Top title={title}>
      <button class="ghost icon" aria-label="Close" on.click={on.close()}>
        <Icon name={icons.x}/>
      </button>
    </Top>
    children()
  </dialog.Dialog>
}

// It needs an answer, so it brings its own buttons, and a click outside does nothing.
pub view Question(title: Str, on.close, children: view(), ...dialog) {
  <dialog.AlertDialog aria-label={title} on.close={on.close()} ...>
    <Top title={title}></Top>
    children()
  </dialog.AlertDialog>
}

view Top(title: Str, children: view()) {
  <UnsavedWarning/>
  <header><h2>{title}</h2>children()</header>
}
