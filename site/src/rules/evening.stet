// An evening's service. All that's kept is the pushes that have been played, and the rest follows
// from them, so nothing that's saved can disagree with the rules.
import json { Json }
import ./course { most_pushes }
import ./review { Review }
import ./shot { Shot }
import ./slide { Slide }
import ./souffle { Recipe }
import ./tables { Table }
import ./tip { Tip, most_euros, tip_for }

pub type EveningNumber = Int where it >= 1
pub type Pushes = List<Shot> where it.size <= most_pushes

pub type Total = Int where 0 <= it <= Table.all.size * most_euros

pub const highest_choice = 9999

// The evening that a player has asked for by typing this.
pub fn chosen_number(typed: Str) -> EveningNumber? {
  claim if result is some(number) { number <= 9999 and typed.trim().to_int() == number }
  claim every number in 1..=9999 {
    if typed.trim().to_int() == number { result == number }
  }

  number = try typed.trim().to_int()
  if 1 <= number <= highest_choice { number } else { none }
}

pub fn recipe_on(evening: EveningNumber, table: Table) -> Recipe {
  claim every other: Table {
    if (table.number() + evening - other.number()) % 7 == 0 { result == other.recipe }
  }

  Table.all[(Int(table) + evening % Table.all.size) % Table.all.size].recipe
}

// One table's soufflé, and the pushes that it has had.
pub data Serving { table: Table, recipe: Recipe, pushes: Pushes }

pub fn Serving.journey(self) -> Slide {
  claim result.recipe == @recipe and result.course.push_ticks.size == @pushes.size

  counter = @table.counter()
  var slide = Slide.waiting(counter, @recipe)
  for shot in @pushes { slide = slide.pushed(counter, shot) }
  slide
}

// A journey is worked out afresh from its pushes, and another push changes nothing that's happened.
pub proof fn lost_height_never_returns(before: Serving, after: Serving, shot: Shot) {
  require after.table == before.table and after.recipe == before.recipe
  require after.pushes == before.pushes + [shot]
  claim if before.journey() returns so_far and after.journey() returns longer {
    identical(longer.bumps[..so_far.bumps.size], so_far.bumps[..])
      and longer.height_at(longer.course.last_tick()) <= so_far.height_at(so_far.course.last_tick())
  } by {
    cases before.pushes.size
  }
}

pub fn Serving.review(self) -> Review { Review(@table.counter(), @journey()) }

pub fn Serving.is_over(self) -> Bool { @pushes.size == most_pushes or @review().is_served }

pub fn Serving.tip(self) -> Tip? {
  if @pushes.is_empty() { none } else { tip_for(@review(), @pushes.size) }
}

pub fn Serving.euros(self) -> Size { @tip().map(tip => tip.euros()) else 0 }

// The evenings that were left after a push: all those below `below`, and `others`.
data Past { below: EveningNumber, others: Set<EveningNumber> }

// `earlier` has the pushes of each table that's been left, and `pushes` those of the one after.
// With no `past`, this evening was reached by playing all those before it.
pub type Evening {
  pub readonly number: EveningNumber,
  pub readonly earlier: List<Pushes>,
  pub readonly pushes: Pushes,
  past: Past? = none,
}
  claim @earlier.size < Table.all.size
  claim if @past is some(past) { past.below <= @number and not past.others.has(@number) }

  // Whatever is done, an evening that has had a push is remembered, and is never come back to.
  claim every method {
    every number: Int {
      if (old self).has_played(number) { @has_played(number) }
    } and (@number == (old self).number or not (old self).has_played(@number))
  }

pub Evening is Json

pub fn Evening.new(number: EveningNumber) -> Evening {
  claim every other: Int { result.has_played(other) == (other < number) }

  Evening { number, earlier: [], pushes: [] }
}

fn Evening.serving_at(self, place: Int, pushes: Pushes) -> Serving {
  table = Table.all[place]
  Serving { table, recipe: recipe_on(@number, table), pushes }
}

pub fn Evening.current(self) -> Serving { @serving_at(@earlier.size, @pushes) }

pub fn Evening.servings_behind(self) -> List<Serving> {
  List.filled_by(@earlier.size, place => @serving_at(place, @earlier[place]))
}

pub fn Evening.is_over(self) -> Bool {
  @earlier.size == Table.all.size - 1 and @current().is_over()
}

pub fn Evening.total(self) -> Total {
  @servings_behind().sum(serving => serving.euros()) + @current().euros()
}

fn Evening.is_fresh(self) -> Bool { @earlier.is_empty() and @pushes.is_empty() }

// Whether that evening has had a push, be it this one or one that's been left.
pub fn Evening.has_played(self, number: Int) -> Bool {
  if number == @number { return not @is_fresh() }
  past = @past else return number < @number
  number < past.below or past.others.has(number)
}

// Leaves this evening for that one, unless beginning it would take back a push.
pub fn Evening.begin(edit self, number: EveningNumber) -> Bool {
  spec was = old self
  claim result == not was.has_played(number)
  claim if result {
    @number == number and @earlier.is_empty() and @pushes.is_empty()
  } else {
    identical(self, was)
  }

  // No push is lost by starting over, and choosing uses up no evening.
  claim if number == was.number { @earlier == was.earlier and @pushes == was.pushes }
  claim every other: Int { @has_played(other) == was.has_played(other) }

  if @has_played(number) { return false }
  var past = @past else Past { below: @number, others: Set() }
  if not @is_fresh() { past.others.add(@number) }
  self = Evening { number, earlier: [], pushes: [], past }
  true
}

// The evening that this one's paper leads on to.
pub fn Evening.next_number(self) -> EveningNumber {
  claim result > @number and not @has_played(result)
  claim every between in @number + 1..result { @has_played(between) }

  var next = @number + 1
  while @has_played(next) {
    invariant next > @number and every between in @number + 1..next { @has_played(between) }

    next += 1
  }

  next
}

pub fn Evening.push(edit self, shot: Shot) -> Bool {
  // A dish can be pushed until it's served or has had three pushes, and no push is ever changed.
  spec was = old self
  claim result == (was.pushes.size < 3 and not was.current().review().is_served)
  claim @pushes == if result { was.pushes + [shot] } else { was.pushes }
  claim @number == was.number and @earlier == was.earlier
  claim every other: Int {
    @has_played(other) == (was.has_played(other) or (result and other == @number))
  }

  if @current().is_over() { return false }
  @pushes.push(shot)
  true
}

// Goes on to the next table, or after the last to the next evening.
pub fn Evening.go_on(edit self) -> Bool {
  // No table is left before it has ended, and none is skipped or served again.
  spec was = old self
  claim result == (was.pushes.size == 3 or was.current().review().is_served)
  claim if not result {
    identical(self, was)
  } else if was.earlier.size == 6 {
    @number == was.next_number() and @earlier.is_empty() and @pushes.is_empty()
  } else {
    @number == was.number and @earlier == was.earlier + [was.pushes] and @pushes.is_empty()
  }

  claim every other: Int { @has_played(other) == was.has_played(other) }

  if not @current().is_over() { return false }
  if @is_over() { _ = @begin(@next_number()) } else { @earlier.push(replace(edit @pushes, [])) }

  true
}

// How an evening was reached makes no difference to its recipes, or to what its pushes earn.
pub proof fn chosen_is_as_reached(chosen: Evening, reached: Evening) {
  require chosen.number == reached.number
  require identical(chosen.earlier, reached.earlier) and identical(chosen.pushes, reached.pushes)
  claim identical(chosen.current(), reached.current())
  claim identical(chosen.servings_behind(), reached.servings_behind())
  claim if chosen.total() returns one and reached.total() returns other { one == other }
}

// A saved evening is possible only if playing its pushes in order would lead to it.
pub fn Evening.from_saved(text: Str) -> Evening? {
  claim if result is some(evening) {
    json.try_decode<Evening>(text) is some(saved) and evening == saved
  }

  saved = try json.try_decode<Evening>(text)

  // Nobody has played that many, and the next couldn't be numbered.
  if saved.number == Int.max_value() or saved.has_played(Int.max_value()) { return none }
  var evening = Evening { ..saved, earlier: [], pushes: [] }
  for pushes in saved.earlier {
    for shot in pushes { _ = evening.push(shot) }
    _ = evening.go_on()
  }

  for shot in saved.pushes { _ = evening.push(shot) }
  if evening == saved { evening } else { none }
}
