import ../state/desk { Subject }

// Asks for a new name for the town or a street, or a new number for a house, and stays open until
// it gets one that's allowed.
pub view NameForm(subject: Subject, name: Str, on.close) {
  var typed = Text(name)
  var problem = ""

  fn save() {
    if @typed != name {
      desk.rename(subject, @typed) catch refusal {
        @problem = refusal.message()
        return
      }
    }

    on.close()
  }

  <form
    on.submit={save()}
    on.keydown.escape={
      event.stop_propagation()
      on.close()
    }
  >
    <label>
      if subject is :house(_) { "New number" } else { "New name" }
      <input
        value={edit @typed}
        autofocus
        autocomplete="off"
        aria-invalid={not @problem.is_empty()}
      />
    </label>
    if not @problem.is_empty() { <p class="danger" role="alert">{@problem}</p> }
    <footer>
      <button class="primary">"Save"</button>
      <button type="button" on.click={on.close()}>"Cancel"</button>
    </footer>
  </form>
}
