// The most stars that each table has given.
import json { Json }
import ./review { Stars }
import ./tables { Table }

pub const most_stars = Table.all.size * 3

// The keys are the tables' names, so a saved score survives a change in their order.
pub data Scores { best: Map<Text, Stars> = Map() }
pub Scores is Json

pub fn Scores.stars(self, table: Table) -> Stars { @best.get(table.name) else 0 }
pub fn Scores.total(self) -> Int { Table.all.sum(table => @stars(table)) }

pub fn Scores.record(edit self, table: Table, stars: Stars) {
  claim @stars(table) == max(stars, old @stars(table))

  // Playing one table never changes the stars of another.
  claim every other: Table { other == table or @stars(other) == (old self).stars(other) }

  if stars > @stars(table) { @best[table.name] = stars }
}
