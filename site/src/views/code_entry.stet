// Where the clerk types the code from a family's pass.
import icons { Icon }
import widgets/dialog
import ../double_taps { dialog_state }
import ../visit

pub view EnterACode() {
  live entry = dialog_state()

  <button on.click={@entry.open()}><Icon name={icons.keyboard}/>"Enter a code"</button>
  if @entry.is_open { <CodeDialog on.close={@entry.close()}/> }
}

// The typed text is kept nowhere but here, so it goes with the dialog.
view CodeDialog(on.close) {
  var typed = ""
  var is_refused = false

  fn submit() {
    if visit.enter_code(@typed) { on.close() } else { @is_refused = true }
  }

  <dialog.AlertDialog aria-label="Bring back a family’s answers" on.close={on.close()}>
    <form on.submit={submit()}>
      <h2>"Bring back a family’s answers"</h2>
      <label>
        "Code on the pass"
        <input
          autofocus
          autocomplete="off"
          autocapitalize="characters"
          autocorrect="off"
          spellcheck="false"
          aria-invalid={@is_refused}
          value={edit @typed}
          on.input={@is_refused = false}
        />
      </label>
      if @is_refused {
        <p class="danger" role="alert">"That code isn’t right. Check it and try again."</p>
      }
      <footer>
        <button type="button" on.click={on.close()}>"Cancel"</button>
        <button class="primary">"Use this code"</button>
      </footer>
    </form>
  </dialog.AlertDialog>
}
