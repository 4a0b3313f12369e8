// The warning that stays for as long as there's work that the browser wouldn't save.
import ./shelf

pub view UnsavedWarning() {
  if shelf.has_unsaved_work {
    <p class="unsaved" role="alert">
      "Your work isn't saved. Save a backup, under Maps, to keep it."
    </p>
  }
}
