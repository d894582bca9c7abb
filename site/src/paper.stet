// The morning paper, which sums up the evening.
import widgets/dialog
import ./game
import ./pictures/diner { Diner, Mood }
import ./rules/review { Stars }
import ./rules/scores { most_stars }
import ./rules/tables { Table }
import ./rules/vector { at }
import ./table_tabs { StarRow, go_to }

live total = game.scores.value.total()
live served = Table.all.count(table => game.scores.value.stars(table) > 0)

fn headline() -> Text {
  if @served == 0 { return "Waiter goes home, diners still waiting" }
  if @served < Table.all.size { return "Desserts seen moving on their own" }
  if @total < most_stars {
    "Everyone fed, though some were shaken"
  } else {
    "Not one wobble: bistro rises to fame"
  }
}

table mood_for(stars: Stars) -> Mood {
  0    => :alarmed
  1    => :glum
  2    => :hopeful
  else => :delighted
}

pub view Paper(on.close) {
  <dialog.Dialog class="sheet-of-paper light" aria-label="The morning paper" on.close={on.close()}>
    <div class="front-page">
      <p class="masthead">"The Morning Ramekin"</p>

      // If the focus began on a button, a short screen would scroll down to it.
      <h2 tabindex="-1" autofocus>{headline()}</h2>
      <p class="standfirst">
        "{@served} of {Table.all.size} tables served, for {@total} of {most_stars} stars."
      </p>
      <div class="portraits">
        for table in Table.all {
          <Portrait
            table={table}
            on.choose={
              go_to(table)
              on.close()
            }
          />
        }
      </div>
      <button on.click={on.close()}>"Back to the counter"</button>
    </div>
  </dialog.Dialog>
}

view Portrait(table: Table, on.choose) {
  live stars = game.scores.value.stars(table)

  <button class="portrait plain" on.click={on.choose()}>
    <svg viewBox="-90 -150 180 150" aria-hidden="true">
      <Diner table={table} mood={mood_for(@stars)} gaze={at(0, 0)}/>
    </svg>
    <span>{table.diner}</span>
    <StarRow stars={@stars}/>
  </button>
}
