// How things stand in a game, which each of the two tells the rest of the page.
import ./rules/shot { Shot }
import ./rules/souffle { Recipe }
import ./rules/tables { Table }
import ./rules/vector { Vector }

// The sliders' settings at a fresh table.
pub const opening_shot = Shot { direction: 45, push: 70 }

// The shot and its slide are kept apart, since this would otherwise be compared anew at each aim.
pub data Turn {
  table: Table,
  recipe: Recipe,
  may_aim: Bool,

  // Where the dish lies for the next push.
  start: Vector,

  // Whether pushes add up to a journey, which keeps its trail and has its pushes numbered.
  is_journey: Bool,

  // Whether the soufflé is shown settling once it has stopped.
  may_settle: Bool,
}
