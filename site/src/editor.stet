// What the screens for adding and correcting pieces and themes share.
import router

// Each screen says what this form `edits`, and gives its `key` and its `on.submit`. Its children
// are its fields and a `drafts.Autosave`, without which the page would keep only what's typed, and
// not what the piano adds. Stet wants that in the same markup as `edits`, so it can't go here.
pub view Editor(heading: Str, save_label: Str, cancel_to: Href, children: view(), ...form) {
  <title>{heading}</title>
  <h1>{heading}</h1>
  <form class="card" ...>
    children()
    <footer>
      <button
        type="button"
        on.click={
          form.reset()
          router.push(cancel_to)
        }
      >
        "Cancel"
      </button>
      <button class="primary">{save_label}</button>
    </footer>
  </form>
}
