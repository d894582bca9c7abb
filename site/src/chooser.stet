// Choosing which evening to serve.
import widgets/dialog
import ./navigation
import ./rules/evening { chosen_number, highest_choice, recipe_on }
import ./rules/tables { Table }
import ./service
import ./words

// The focus comes back here from the dialog, so an Enter that's still held mustn't open it again.
pub view ChooseButton() {
  <button
    class="choose"
    aria-haspopup="dialog"
    on.click={navigation.go_to(:chooser)}
    on.keydown.enter={if event.repeat { event.prevent_default() }}
  >
    "Choose an evening"
  </button>
}

pub view Chooser(on.close) {
  var typed = ""
  var problem: Text? = none
  live chosen = chosen_number(@typed)

  fn begin() {
    number = @chosen else {
      @problem = "Type a whole number from 1 to {highest_choice}."
      return
    }

    @problem = service.begin_evening(number).map(refusal => words.explain(refusal, number))
    if @problem is none { on.close() }
  }

  <dialog.Dialog class="sheet-of-paper slip light" aria-labelledby="chooser" on.close={on.close()}>
    <form on.submit={begin()}>
      <h2 id="chooser">"Which evening?"</h2>
      <label>
        "Evening number"
        <input
          autofocus
          inputmode="numeric"
          autocomplete="off"
          aria-describedby="chooser-note"
          value={edit @typed}
          on.input={@problem = none}
        />
      </label>
      <div id="chooser-note" class="note">
        <p role="status">
          if @chosen is some(number) {
            "On evening {number}, table 1 has a {recipe_on(number, Table.all[0]).title} soufflé."
          }
        </p>
        if @problem is some(problem) { <p class="problem" role="alert">{problem}</p> }
      </div>
      <footer>
        <button class="primary">"Begin"</button>
        <button type="button" on.click={on.close()}>"Back to the counter"</button>
      </footer>
    </form>
  </dialog.Dialog>
}
