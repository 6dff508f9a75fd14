import widgets/dialog

// A dialog for changing a saved value. Its children are the form's heading and fields. The caller
// keeps the draft, and gives the form its `edits`, `key` and `on.submit`.
pub view EditorDialog(label: Str, on.close, children: view(), ...form) {
  <dialog.Dialog aria-label={label} on.close={on.close()}>
    <form ...>
      children()
      <footer>
        <button type="button" on.click={on.close()}>"Cancel"</button>
        <button class="primary">"Save"</button>
      </footer>
    </form>
  </dialog.Dialog>
}
