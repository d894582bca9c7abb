// The most stars that each table has given.
import json { Json }
import ./review { Stars }
import ./tables { Table }

pub const most_stars = Table.all.size * 3

// The keys are the tables' names, so a saved score survives a change in their order.
pub data Scores { best: Map<Text, Stars> = Map() }
pub Scores is Json

pub fn Scores.from_saved(text: Str) -> Scores? { json.try_decode<Scores>(text) else salvaged(text) }

// Reads each score by itself, so that an impossible one costs the other tables nothing.
fn salvaged(text: Str) -> Scores? {
  options = json.Options { allow_duplicates: true, keep_deeper_raw: true }
  saved = json.parse_with(text, options) catch _ { return none }
  var scores = Scores {}
  for member in try saved.at("best").as_object() {
    stars = member.value.decode<Stars>() catch _ { continue }
    scores.best[member.name] = stars
  }

  scores
}

pub fn Scores.stars(self, table: Table) -> Stars { @best.get(table.name) else 0 }
pub fn Scores.total(self) -> Int { Table.all.sum(table => @stars(table)) }

pub fn Scores.record(edit self, table: Table, stars: Stars) {
  claim @stars(table) == max(stars, old @stars(table))

  // Playing one table never changes the stars of another.
  claim every other: Table { other == table or @stars(other) == (old self).stars(other) }

  if stars > @stars(table) { @best[table.name] = stars }
}
