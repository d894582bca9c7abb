// The row of tables to choose from, each with its stars.
import widgets/tabs
import ./navigation
import ./practice
import ./rules/review { Stars }
import ./rules/tables { Table }

pub view TableTabs() {
  // Left and right choose a table here, so they don't also aim.
  <nav
    class="tables"
    on.keydown.left={event.stop_propagation()}
    on.keydown.right={event.stop_propagation()}
  >
    <tabs.Tabs
      id="tables"
      aria-label="Tables"
      items={Table.all}
      selected={practice.table}
      on.select={navigation.go_to(:practice_table(value))}
    >
      view label(table) {
        <span><span class="sr-only">"Table "</span>"{table.number()}"</span>
        <StarRow stars={practice.scores.value.stars(table)}/>
      }
    </tabs.Tabs>
  </nav>
}

pub view StarRow(stars: Stars) {
  <span class="star-row" role="img" aria-label="{stars} of 3 stars">
    <span class="lit">{"★".repeat(stars)}</span>
    {"☆".repeat(3 - stars)}
  </span>
}
