// How the evening stands. A push is saved as it sets off, but its tip shows only once it stops.
import ./playback
import ./rules/course { most_pushes }
import ./rules/tables { Table }
import ./service

live tips = service.evening.servings_behind().map(serving => serving.euros())
live is_tip_in = service.is_table_over and playback.phase != :sliding
live shown_tips = if @is_tip_in { @tips + [service.serving.euros()] } else { @tips }

live shown_best = if playback.phase == :sliding { service.best_before_push } else { service.best }

// A dish that's been served has no use for the rest.
live pushes_left = if @is_tip_in { 0 } else { most_pushes - service.serving.pushes.size }

pub view Tally() {
  <dl class="tally">
    <div><dt>"Evening"</dt><dd>"{service.evening.number}"</dd></div>
    <div><dt>"Pushes left"</dt><dd>"{@pushes_left}"</dd></div>
    <div><dt>"Total"</dt><dd>"€{@shown_tips.sum()}"</dd></div>
    <div><dt>"Best"</dt><dd>"€{@shown_best}"</dd></div>
  </dl>
}

// This is only for reading, since no table can be skipped or served again.
pub view TipRow() {
  <ol class="tip-row" aria-label="Tables">
    for table in Table.all {
      <li aria-current={if table == service.serving.table { "step" } else { "false" }}>
        <b><span class="sr-only">"Table "</span>"{table.number()}"</b>
        <span class="euros">
          if @shown_tips.get(Int(table)) is some(euros) { "€{euros}" } else { "–" }
        </span>
      </li>
    }
  </ol>
}
