// The instructions.
import widgets/dialog
import widgets/shortcuts
import ./keys
import ./route { GuideKey }
import ./rules/evening { highest_choice }
import ./rules/review { still_wobble }
import ./rules/souffle { full_height, wobble_per_step }
import ./rules/tip { euros_for_stillness, euros_per_cm }

pub view Help(on.close) {
  <dialog.Dialog class="sheet-of-paper light" aria-label="Instructions" on.close={on.close()}>
    <div class="stack">
      // If the focus began on the button, a short screen would scroll down to it.
      <h2 tabindex="-1" autofocus>"How to slide a soufflé"</h2>
      <p>
        <b>"Aim. "</b>
        "Drag the arrow, and let go. A longer arrow is a harder push. The mat slows the dish, which is served only if its whole plate stops there."
      </p>
      <p>
        <b>"Time the bumps. "</b>
        "Each bump sets the soufflé swaying and bobbing. A later one doubles that motion if it comes in step, and cancels it if it comes half a swing out. Change the push until the big green beads reach the rail. A gray square is a bump that makes no change to the wobble."
      </p>
      <GuideKey/>
      <p>
        <b>"Mind its strength. "</b>
        "The wobble is the sway and the bob together. If that’s more than the soufflé bears, it sinks 1 cm for every {wobble_per_step} too many, or part of {wobble_per_step}, and never rises again. The review blames the bump that added the most wobble."
      </p>
      <p>
        <b>"Dinner service. "</b>
        "In Practice you play for stars, and a miss costs nothing. In Dinner service you serve tables 1 to 7 in order, with no chef, and the recipes move on by one table each evening. Each table has one soufflé and three pushes. A dish that stops unserved is pushed again from where it lies, with the height and the wobble that it has, since its clock stands still until you push. P1, P2 and P3 mark where the pushes began."
      </p>
      <p>
        <b>"Every push counts. "</b>
        "You can cancel a drag, but once the dish sets off nothing takes the push back, not even a reload. A dish served by the first push earns €{euros_per_cm} for each cm, and €{euros_for_stillness} more if it’s at its full {full_height} cm with a wobble of {still_wobble} or less. The second push earns half of that, the third a quarter, and an unserved dish nothing. After table 7, the morning paper adds up your tips. Your evening and your best total are kept in this browser."
      </p>
      <p>
        <b>"Choose an evening. "</b>
        "To serve the same evening as a friend, or to leave one that has started badly, press “Choose an evening” in Dinner service, and type a number from 1 to {highest_choice}. Only a finished evening counts toward your best. You can’t begin one again once you’ve pushed in it, but evenings that are 7 apart have the same recipes."
      </p>
      <shortcuts.Sheet class="wide-only" commands={keys.commands}/>
      <button on.click={on.close()}>"Back to the counter"</button>
    </div>
  </dialog.Dialog>
}
