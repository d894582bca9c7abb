// What a diner leaves, in whole euros.
import ./course { most_pushes }
import ./review { Review, still_wobble }
import ./souffle { full_height }

pub const euros_per_cm = 4
pub const euros_for_stillness = 20
pub const most_euros = full_height * euros_per_cm + euros_for_stillness

// The push that serves a dish earns one part in this many.
pub table Share | parts: Size | ordinal: Str | title: Str             | factor: Str {
  whole         | 1           | "first"      | "the whole tip"        | "× 1"
  half          | 2           | "second"     | "half the tip"         | "× ½"
  quarter       | 4           | "third"      | "a quarter of the tip" | "× ¼"
}

pub data Tip { for_height: Size, for_stillness: Size, share: Share }

pub fn Tip.euros(self) -> Size { (@for_height + @for_stillness) / @share.parts }

// The tip for a dish that has this review after that many pushes.
pub fn tip_for(review: Review, pushes: Int) -> Tip? {
  require 1 <= pushes <= most_pushes
  claim (result is none) == not review.is_served

  // It's the whole, a half or a quarter exactly, so nothing is lost in rounding.
  spec is_perfect = review.height == full_height and review.wobble <= still_wobble
  claim if result is some(tip) {
    tip.for_height == 4 * review.height
      and tip.for_stillness == (if is_perfect { 20 } else { 0 })
      and tip.euros() * [1, 2, 4][pushes - 1] == tip.for_height + tip.for_stillness
  }

  if not review.is_served { return none }
  Tip {
    for_height: review.height * euros_per_cm,
    for_stillness: if review.stars() == 3 { euros_for_stillness } else { 0 },
    share: Share.all[pushes - 1],
  }
}

// Nobody earns more by serving a soufflé that's lower or shakier, or by taking more pushes.
pub proof fn worse_never_earns_more(better: Review, worse: Review, fewer: Int, more: Int) {
  require 1 <= fewer <= more <= most_pushes
  require worse.height <= better.height and worse.wobble >= better.wobble
  claim if tip_for(better, fewer) is some(high) and tip_for(worse, more) is some(low) {
    low.euros() <= high.euros()
  }
}
