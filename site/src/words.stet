// What the kitchen and the diners have to say.
import ./rules/evening { EveningNumber }
import ./rules/review { Review, still_wobble }
import ./rules/slide { Bump }
import ./rules/souffle { full_height }
import ./rules/tables { Table }
import ./service { Refusal }

pub table advice(diner: Table) -> Str {
  :zigzag  => "Bank it off the far rail and then the near one. Half a sway after the first bump, a second will cancel it."
  :corner  => "Go round by the near rail and the right one. Lemon is delicate, so go gently."
  :hairpin => "Two slanted rails make a hairpin. Raspberry has a quick rhythm, so the bumps can come close together."
  :pots    => "Nobody put the pots away. They bump just as rails do, and spilled sugar slows a dish."
  :butter  => "A dish hardly slows on butter. This one jiggles fast, so let the first calm moment pass and catch the second."
  :waltz   => "Pistachio bobs twice to each sway, so a bump that cancels the sway doubles the bob. Use three, about a third of a sway apart."
  :critic  => "A full lap, in four bumps. Cancel the first with the second, and the third with the fourth."
}

table praise(diner: Table) -> Str {
  :zigzag  => "Not a quiver! Tell the waiter he needn’t come back."
  :corner  => "Forty years of billiards, and never a shot I could eat."
  :hairpin => "It went all the way round! Do it again!"
  :pots    => "No tremor whatever. I pronounce it delicious."
  :butter  => "Dead calm, after a crossing like that!"
  :waltz   => "One, two, three, and silence. Bravissimo!"
  :critic  => "I came to close this place. I shall be back on Tuesday."
}

pub fn headline(review: Review) -> Text {
  if review.is_served { "Served, {review.height} cm tall" } else { "Not served" }
}

pub fn remark(table: Table, review: Review) -> Text {
  match review.stars() {
    0 => "The whole plate on my mat, if you please."
    1 if review.height <= 3 => "I don’t recall ordering a pancake."
    1 if review.height <= 7 => "It looks as though it’s had some bad news."
    1 => "Lovely. Was it taller when it set out?"
    2 => "Magnificent. I’ll start once it stops moving."
    else => praise(table)
  }
}

// Why a tip has its extra for stillness, or hasn't.
pub fn stillness(review: Review) -> Text {
  match (review.height == full_height, review.wobble <= still_wobble) {
    (true, true) => "At full height, and still"
    (true, false) => "At full height, but not still"
    (false, true) => "Still, but not at full height"
    (false, false) => "Not at full height, nor still"
  }
}

pub fn blame(review: Review, bumps: [Bump]) -> Text {
  blamed = review.blamed else return "It touched no rail, so there’s no bump to blame."
  (number, added) = (blamed + 1, bumps[blamed].added())
  if review.height == full_height {
    "Bump {number} added the most wobble (+{added}), but no height was lost."
  } else {
    "It lost {full_height - review.height} cm, at {costly_bumps(bumps)}. Blame bump {number}, which added the most wobble (+{added})."
  }
}

fn costly_bumps(bumps: [Bump]) -> Text {
  var numbers = List<Text>()
  for i, bump in bumps {
    if bump.lost > 0 { numbers.push("{i + 1}") }
  }

  last = numbers.pop() else panic("height is only lost at a bump")
  if numbers.is_empty() { "bump {last}" } else { "bumps {numbers.join(", ")} and {last}" }
}

// Why that evening wasn't begun.
pub fn explain(refusal: Refusal, number: EveningNumber) -> Text {
  match refusal {
    :played => "You’ve already pushed on evening {number}, and a push is never taken back. Evenings that are 7 apart have the same recipes and tips."
    :unsaved => "This browser couldn’t save evening {number}, so it wasn’t begun."
    :changed_elsewhere =>
      "Another window has just changed your evening. Press Begin again to leave it."
  }
}
