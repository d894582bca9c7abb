// The instructions.
import widgets/dialog
import widgets/shortcuts
import ./keys
import ./route { GuideKey }
import ./rules/souffle { wobble_per_step }

pub view Help(on.close) {
  <dialog.Dialog class="sheet-of-paper light" aria-label="Instructions" on.close={on.close()}>
    <div class="stack">
      // If the focus began on the button, a short screen would scroll down to it.
      <h2 tabindex="-1" autofocus>"How to slide a soufflé"</h2>
      <p>
        <b>"Aim. "</b>
        "Drag the arrow, and let go. A longer arrow is a harder push. The mat slows the dish, which is served only if its whole plate stops there."
      </p>
      <p>
        <b>"Time the bumps. "</b>
        "Each bump sets the soufflé swaying and bobbing. A later one doubles that motion if it comes in step, and cancels it if it comes half a swing out. Change the push until the big green beads reach the rail. A gray square is a bump that makes no change to the wobble."
      </p>
      <GuideKey/>
      <p>
        <b>"Mind its strength. "</b>
        "The wobble is the sway and the bob together. If that’s more than the soufflé bears, it sinks 1 cm for every {wobble_per_step} too many, or part of {wobble_per_step}, and never rises again. The review blames the bump that added the most wobble."
      </p>
      <shortcuts.Sheet class="wide-only" commands={keys.commands}/>
      <button on.click={on.close()}>"Back to the counter"</button>
    </div>
  </dialog.Dialog>
}
