import ./tables { Table }

type Across = Int where 0 <= it <= 1000
type Down = Int where 0 <= it <= 460

// The claims and the tests about courses all find a rail by `nearest`, so they'd share a slip in
// it.
test "a rail's nearest point is on it, and no other point on it is nearer" (
  table: Table,
  x: Across,
  y: Down,
) {
  plate = at(F64(x), F64(y))
  for rail in table.counter().rails {
    nearest = rail.nearest(plate)
    by_way_of_nearest = rail.from.distance_to(nearest) + nearest.distance_to(rail.to)
    expect by_way_of_nearest.is_near(rail.from.distance_to(rail.to), 0.000000001)
    for percent in 0..=100 {
      other = rail.from + (rail.to - rail.from) * (F64(percent) / 100.0)
      expect plate.distance_to(nearest) <= plate.distance_to(other) + 0.000000001
    }
  }
}

test "a rail is round at both ends and flat between them, and a pot is round all over" {
  rail = Rail { from: at(100, 100), to: at(300, 100) }
  expect rail.is_round_toward(at(99, 130)) and rail.is_round_toward(at(301, 130))
  expect not rail.is_round_toward(at(101, 130)) and not rail.is_round_toward(at(299, 130))
  expect Rail { from: at(100, 100), to: at(100, 100), radius: 50 }.is_round_toward(at(120, 170))
}
