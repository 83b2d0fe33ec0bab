// The order in which dangerous dips get a load that may be too small for them all. It's the same
// with splits on or off.

must not panic

import ./knapsack { Amount }

// A dip's largest gap, and the usefulness of its whole patch before any split.
pub data Stake { depth_mm: u32, usefulness: Amount }

// Whether this dip is deeper than the other, or as deep and in a more useful patch.
pub fn Stake.is_above(self, other: Stake) -> Bool {
  @depth_mm > other.depth_mm or (@depth_mm == other.depth_mm and @usefulness > other.usefulness)
}

// Whether the stake at `a` has its turn before the one at `b`.
pub spec fn goes_before(stakes: [Stake], a: Int, b: Int) -> Bool {
  0 <= a < stakes.size
    and 0 <= b < stakes.size
    and (stakes[a].is_above(stakes[b]) or (stakes[a] == stakes[b] and a < b))
}

pub spec fn are_in_turn(stakes: [Stake], positions: [Size]) -> Bool {
  every i in 0..positions.size, j in i + 1..positions.size {
    goes_before(stakes, positions[i], positions[j])
  }
}

// Returns the positions of the stakes that have a turn, in the order of their turns.
pub fn order(stakes: [Stake], has_turn: [Bool]) -> List<Size> {
  proved require has_turn.size == stakes.size

  claim are_in_turn(stakes, result)
  claim every at in result { at < stakes.size and has_turn[at] }
  claim every at in 0..stakes.size {
    if has_turn[at] { result.has(at) }
  }

  var waiting = List<Turn>()
  for at, stake in stakes {
    invariant every i in 0..waiting.size, j in i + 1..waiting.size { waiting[i].at < waiting[j].at }
    invariant every turn in waiting {
      turn.at < at and has_turn[turn.at] and turn.stake == stakes[turn.at]
    }

    invariant every done in 0..at {
      if has_turn[done] {
        any turn in waiting { turn.at == done }
      }
    }

    if has_turn[at] { waiting.push(Turn { at, stake }) }
  }

  waiting.sort_with((a, b) => a.stake.is_above(b.stake))
  waiting.map(turn => turn.at)
}

data Turn { at: Size, stake: Stake }
