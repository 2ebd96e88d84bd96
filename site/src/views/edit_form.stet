import ../rules/refusals { Refusal }

// Asks for something in place of `present`, and stays open until `save` accepts it.
pub view EditForm(
  label: Str,
  present: Str,
  save: later nonblocking fn(Str) fails Refusal,
  on.close,
) {
  var typed = Text(present)
  var problem = ""

  fn submit() {
    if @typed != present {
      save(@typed) catch refusal {
        @problem = refusal.message()
        return
      }
    }

    on.close()
  }

  <form
    on.submit={submit()}
    on.keydown.escape={
      event.stop_propagation()
      on.close()
    }
  >
    <label>
      {label}
      <input
        value={edit @typed}
        autofocus
        autocomplete="off"
        aria-invalid={not @problem.is_empty()}
      />
    </label>
    if not @problem.is_empty() { <p class="danger" role="alert">{@problem}</p> }
    <footer>
      <button class="primary">"Save"</button>
      <button type="button" on.click={on.close()}>"Cancel"</button>
    </footer>
  </form>
}
