// What the page needs to know of a game, to draw it and to aim in it.
import ./rules/shot { Shot }
import ./rules/slide { Slide }
import ./rules/tables { Table }
import ./rules/vector { Vector }

// The sliders' settings at a fresh table.
pub const opening_shot = Shot { direction: 45, push: 70 }

pub data Turn {
  table: Table,
  shot: Shot,
  may_aim: Bool,

  // Where the dish lies for the next push.
  start: Vector,

  // While the player aims, this takes in the push that's being aimed.
  slide: Slide,

  // Whether pushes add up to a journey, which keeps its trail and has its pushes numbered.
  is_journey: Bool,

  // Whether the soufflé is shown settling once it has stopped.
  may_settle: Bool,
}
