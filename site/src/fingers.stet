// Counts the fingers on the page, so that a pinch never aims or slides the dish.
import browser
import ./drag

// A crowd lasts from when two fingers are on the page at once until they've all lifted. `spots` is
// what they landed on, and it's a pinch once it has called off a press on the counter.
type Crowd { spots: List<Element>, is_pinch: Bool }

var crowd: Crowd? = none

pub live are_several = @crowd is not none
pub live are_pinching = @crowd?.is_pinch else false

// Only touch events can count the fingers, since one that scrolls the page is no longer a pointer.
task watch_for_second_finger {
  window.on_touchstart(event => count(event.touches), capture: true, passive: true)
  await sleep(forever)
}

fn count(touches: [Touch]) {
  if touches.size < 2 { return forget_crowd() }
  @crowd = Crowd {
    spots: touches.filter_map(touch => touch.target.as<Element>()),
    is_pinch: @are_pinching or drag.is_pressed,
  }

  drag.cancel()
}

// The window hears no more of a finger once what it landed on is no longer drawn, but that does.
task wait_for_last_finger {
  run while @crowd is some(crowd)

  for spot in crowd.spots {
    spot.on_touchend(event => if event.touches.is_empty() { forget_crowd() })
    spot.on_touchcancel(event => if event.touches.is_empty() { forget_crowd() })
  }

  await sleep(forever)
}

fn forget_crowd() { @crowd = none }
