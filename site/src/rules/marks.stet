// How the marks of a slide are arranged, so that none hides the damage.
import ./slide { Bump }

pub data Badge { key index: Size, bump: Bump }

// The bumps' numbers in the order in which they're drawn, from the bottom of the pile to the top.
pub fn stacked(bumps: [Bump], blamed: Size?) -> List<Badge> {
  claim result.size == bumps.size

  // Nothing lies on the blamed number, and only that or another costly one on one that cost height.
  claim every above in 0..result.size {
    every below in 0..above {
      if result[above].index != blamed {
        result[below].index != blamed
          and (result[below].bump.lost == 0 or result[above].bump.lost > 0)
      }
    }
  }

  List.filled_by(bumps.size, index => Badge { index, bump: bumps[index] })
    .sorted_by(badge => (badge.index == blamed, badge.bump.lost > 0))
}
