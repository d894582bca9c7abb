// How the marks of a slide are arranged, so that none hides the damage.
import ./slide { Bump, Slide }
import ./vector { Vector, at }

pub data Badge { key index: Size, bump: Bump }

// The bumps' numbers in the order in which they're drawn, from the bottom of the pile to the top.
pub fn stacked(bumps: [Bump], blamed: Size?) -> List<Badge> {
  // Each bump is in the pile just once, under its own number.
  claim result.size == bumps.size
  claim every badge in result {
    badge.index < bumps.size and identical(badge.bump, bumps[badge.index])
  }

  claim every index in 0..bumps.size { result.count(badge => badge.index == index) == 1 }

  // The blamed number is on top, and no other harmless one lies over one that cost height.
  claim every above in 0..result.size {
    every below in 0..above {
      if result[above].index != blamed {
        result[below].index != blamed
          and (result[below].bump.lost == 0 or result[above].bump.lost > 0)
      }
    }
  }

  List
    .filled_by(bumps.size, index => Badge { index, bump: bumps[index] })
    .sorted_by(badge => (badge.index == blamed, badge.bump.lost > 0))
}

pub data Area { left: F64, top: F64, right: F64, bottom: F64 }

fn Area.around(center: Vector, reach: Vector) -> Area {
  (low, high) = (center - reach, center + reach)
  Area { left: low.x, top: low.y, right: high.x, bottom: high.y }
}

pub fn Area.center(self) -> Vector { at(@left + @right, @top + @bottom) / 2.0 }

spec fn covers(area: Area, point: Vector) -> Bool {
  area.left < point.x < area.right and area.top < point.y < area.bottom
}

fn Area.is_inside(self, outer: Area) -> Bool {
  claim every point: Vector {
    if result and covers(self, point) { covers(outer, point) }
  }

  outer.left <= @left and @right <= outer.right and outer.top <= @top and @bottom <= outer.bottom
}

fn Area.is_clear_of(self, other: Area) -> Bool {
  claim every point: Vector {
    not (result and covers(self, point) and covers(other, point))
  }

  @right <= other.left or other.right <= @left or @bottom <= other.top or other.bottom <= @top
}

// The part of the room that's in view, in the counter's own coordinates.
pub const picture_corner = at(-20, -160)
pub const picture_size = at(1040, 640)
const picture = Area.around(picture_corner + picture_size / 2.0, picture_size / 2.0)

// A label's lettering is stretched to this width, so that it takes the same room in any font.
const letter_width = 11.0

// `area` is the room that's kept for the label.
pub data LossLabel { key tick: Size, text: Text, width: F64, area: Area }

// A label for each loss of height, as near its bump as there's room. They're placed for the whole
// slide at once, so that none has to move as it plays. Labels and numbers are drawn at `scale`.
// `pushes` has the spots that are marked as where a push began.
pub fn loss_labels(slide: Slide, scale: F64, pushes: [Vector] = []) -> List<LossLabel> {
  claim result.size == slide.bumps.count(bump => bump.lost > 0)

  // Each loss has its own label, which names its bump and its size, and appears at its tick.
  claim every i, bump in slide.bumps {
    if bump.lost > 0 {
      any label in result {
        label.tick == bump.tick and label.text == "{i + 1}: −{bump.lost} cm"
      }
    }
  }

  // Each is inside the picture, and clear of the stopped dish, every number and every other label.
  claim every label in result { label.area.is_inside(picture) }
  claim every label in result { label.area.is_clear_of(dish_area(slide.course.stop())) }
  claim every label in result {
    every bump in slide.bumps { label.area.is_clear_of(badge_area(bump.point, scale)) }
  }

  claim every label in result {
    every spot in pushes { label.area.is_clear_of(badge_area(spot, scale)) }
  }

  claim every i, label in result {
    every earlier in 0..i { label.area.is_clear_of(result[earlier].area) }
  }

  // Each label has to keep clear of these, and then joins them.
  var taken: List<Area> = [dish_area(slide.course.stop())]
  taken.append(slide.bumps.map(bump => badge_area(bump.point, scale)))
  taken.append(pushes.map(spot => badge_area(spot, scale)))

  var labels = List<LossLabel>()
  for i, bump in slide.bumps {
    // The labels so far are at the end of `taken`.
    invariant labels.size <= taken.size
    invariant every j, label in labels {
      identical(label.area, taken[taken.size - labels.size + j])
    }

    if bump.lost == 0 { continue }
    text = "{i + 1}: −{bump.lost} cm"
    width = F64(text.char_count()) * letter_width

    // This allows for the lettering's outline.
    reach = at(width / 2.0 + 5.0, 17) * scale

    // Leaning a little toward the plate keeps a label on the side from which the dish came.
    best = bump.point + (slide.course.position_at(bump.tick) - bump.point) / 3.0
    area = nearest_room(best, reach, taken)
    taken.push(area)
    labels.push(LossLabel { tick: bump.tick, text, width, area })
  }

  labels
}

// This allows for the ring of blame, and a push's mark is no larger.
fn badge_area(center: Vector, scale: F64) -> Area { Area.around(center, at(23, 23) * scale) }

// This takes in the plate, its shadow and a soufflé above it, which may still be swaying.
fn dish_area(plate: Vector) -> Area { Area.around(plate - at(0, 24), at(58, 60)) }

// Tries a grid of spots, a hundredth of the picture apart.
fn nearest_room(best: Vector, reach: Vector, taken: [Area]) -> Area {
  claim is_free(result, taken)

  var nearest: Area? = none, least_distance = F64.infinity()
  for row in 0..100 {
    for column in 0..100 {
      spot = picture_corner + at(picture_size.x * F64(column), picture_size.y * F64(row)) / 100.0
      (area, distance) = (Area.around(spot, reach), spot.distance_to(best))
      if distance < least_distance and is_free(area, taken) {
        nearest = area
        least_distance = distance
      }
    }
  }

  nearest else panic("the picture has room for far more marks than a slide makes")
}

fn is_free(area: Area, taken: [Area]) -> Bool {
  area.is_inside(picture) and taken.all(other => area.is_clear_of(other))
}
