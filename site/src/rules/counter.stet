// The counter: its rails, what's been spilled on it, and the diner's place.
import ./vector { Vector, at }

pub const width = 1000.0
pub const depth = 460.0
pub const plate_radius = 30.0
pub const place_radius = 105.0

// A rail is a bar with round ends. One whose ends coincide is a pot.
pub data Rail { from: Vector, to: Vector, radius: F64 = 6.0 }

pub fn Rail.is_pot(self) -> Bool { @from == @to }

// The closest point on the line down the middle of the rail.
pub fn Rail.nearest(self, point: Vector) -> Vector {
  if @is_pot() { return @from }
  along = @to - @from
  @from + along * ((point - @from).dot(along) / along.dot(along)).clamp(0.0, 1.0)
}

fn Rail.is_round_toward(self, point: Vector) -> Bool { [@from, @to].has(@nearest(point)) }

pub fn Rail.blocks(self, plate: Vector) -> Bool {
  plate.distance_to(@nearest(plate)) < @radius + plate_radius
}

// The four rails that run round every counter.
pub const edges: List<Rail> = [
  Rail { from: at(0, 0), to: at(width, 0) },
  Rail { from: at(0, 0), to: at(0, depth) },
  Rail { from: at(width, 0), to: at(width, depth) },
  Rail { from: at(0, depth), to: at(width, depth) },
]

// The drag is how much speed a dish loses in each tick that it spends there.
pub table Surface | drag: Size {
  butter          | 1
  marble          | 4
  sugar           | 12
  linen           | 30
}

pub data Spill { surface: Surface, center: Vector, radius: F64 }

// The diner's place is a round linen mat, and `place` is its center.
pub data Counter { start: Vector, place: Vector, rails: List<Rail>, spills: List<Spill> = [] }

// If several rails are in a plate's way, a flat side comes before a round end, which may be buried
// in that side. Otherwise they come in the order in which they're listed.
pub fn Counter.rail_at(self, plate: Vector) -> Rail? {
  claim (result is none) == @is_clear(plate)
  claim every i, rail in @rails {
    is_first = rail.blocks(plate) and every j, other in @rails {
      if other.blocks(plate) {
        if other.is_round_toward(plate) == rail.is_round_toward(plate) {
          i <= j
        } else {
          other.is_round_toward(plate)
        }
      }
    }

    if is_first { identical(result, some(rail)) }
  }

  @rails.filter(rail => rail.blocks(plate)).min_by(rail => rail.is_round_toward(plate))
}

pub fn Counter.is_clear(self, plate: Vector) -> Bool { not @rails.any(rail => rail.blocks(plate)) }

pub fn Counter.surface_at(self, plate: Vector) -> Surface {
  if plate.distance_to(@place) <= place_radius { return :linen }
  @spills.first_where(spill => plate.distance_to(spill.center) <= spill.radius)?.surface
    else :marble
}

// Whether the whole of a plate is on the diner's mat.
pub fn Counter.is_within_place(self, plate: Vector) -> Bool {
  plate.distance_to(@place) + plate_radius <= place_radius
}
