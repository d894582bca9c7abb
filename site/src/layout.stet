// The one part of the layout that CSS can't do alone, since the labels are placed by their size.
// style.css describes the layouts, and says how these sizes follow from them.
import viewport

const widest_phone = 576
const narrowest_wide_window = 640
const narrowest_roomy_window = 900
const shortest_roomy_window = 470

// Where the counter is drawn small, its numbers and labels are drawn larger.
pub live mark_scale = if is_counter_small(viewport.width, viewport.height) { 1.6 } else { 1.0 }

fn is_counter_small(width: Int, height: Int) -> Bool {
  is_wide = width >= narrowest_wide_window and width > height
  is_roomy = width >= narrowest_roomy_window and height >= shortest_roomy_window
  if is_wide { not is_roomy } else { width <= widest_phone }
}
