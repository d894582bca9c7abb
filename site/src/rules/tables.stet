// The seven tables: who sits at each, and what's in the way.
import ./counter { Counter, Rail, Spill, edges }
import ./shot { Direction }
import ./souffle { Recipe }
import ./vector { Vector, at }

// `recipe` is the one that the table has in Practice, and service moves it round by `recipe_on`.
// The chef knows a three-star shot for it, which takes `par` bumps.
pub table Table | diner: Str        | recipe: Recipe | par: Size | chefs_direction: Direction {
  zigzag        | "Madame Odile"    | :cheese        | 2         | 53
  corner        | "Monsieur Gaston" | :lemon         | 2         | -31
  hairpin       | "Little Zoé"      | :raspberry     | 2         | 0
  pots          | "Doctor Lin"      | :blueberry     | 2         | 78
  butter        | "Captain Amadou"  | :orange        | 2         | 132
  waltz         | "Maestro Bellini" | :pistachio     | 3         | 50
  critic        | "The Critic"      | :chocolate     | 4         | 180
}

pub fn Table.number(self) -> Int { Int(self) + 1 }
pub fn Table.next(self) -> Table? { Table.all.get(Int(self) + 1) }

fn rail(from: Vector, to: Vector) -> Rail { Rail { from, to } }
fn pot(center: Vector, radius: F64) -> Rail { Rail { from: center, to: center, radius } }

// Every diner sits at the far side of the counter.
fn seat(x: F64) -> Vector { at(x, 118) }

pub fn Table.counter(self) -> Counter {
  match self {
    :zigzag => Counter {
      start: at(100, 350),
      place: seat(860),
      rails: edges + [rail(at(335, 250), at(335, 460)), rail(at(630, 0), at(630, 210))],
    }
    :corner => Counter {
      start: at(100, 120),
      place: seat(720),
      rails: edges + [rail(at(570, 0), at(570, 270)), rail(at(570, 270), at(760, 270))],
    }
    :hairpin => Counter {
      start: at(200, 370),
      place: seat(330),
      rails: edges + [
        rail(at(0, 260), at(620, 260)), rail(at(820, 460), at(1000, 280)),
        rail(at(1000, 180), at(820, 0)),
      ],
    }
    :pots => Counter {
      start: at(750, 340),
      place: seat(470),
      rails: edges + [
        pot(at(610, 250), 52), pot(at(880, 120), 70), pot(at(380, 340), 60), pot(at(130, 120), 44),
      ],
      spills: [Spill { surface: :sugar, center: at(170, 330), radius: 100 }],
    }
    :butter => Counter {
      start: at(900, 170),
      place: seat(140),
      rails: edges + [pot(at(430, 125), 88), pot(at(800, 370), 56)],
      spills: [Spill { surface: :butter, center: at(630, 220), radius: 105 }],
    }
    :waltz => Counter {
      start: at(160, 360),
      place: seat(865),
      rails: edges + [
        rail(at(230, 0), at(230, 190)), rail(at(455, 270), at(455, 460)),
        rail(at(680, 0), at(680, 190)),
      ],
    }
    :critic => Counter {
      start: at(470, 80),
      place: seat(710),
      rails: edges + [
        rail(at(575, 0), at(575, 270)), rail(at(300, 270), at(760, 270)),
        rail(at(0, 160), at(160, 0)), rail(at(0, 310), at(150, 460)),
        rail(at(880, 460), at(1000, 340)), rail(at(1000, 220), at(780, 0)),
      ],
    }
  }
}
