// Divides whole cents in proportion to some values, by the largest remainder method. It gives the
// same shares as std's `split_by_weights`, whose claims don't say who gets a leftover cent.

pub type Cents = Int where 0 <= it

// How far shares[i] is below cents * values[i] / values.sum(). A cent is values.sum() of these.
spec fn shortfall(shares: [Int], cents: Int, values: [Int], i: Int) -> Int {
  cents * values[i] - shares[i] * values.sum()
}

pub spec fn is_within_a_cent(shares: [Int], cents: Int, values: [Int]) -> Bool {
  shares.size == values.size and every i in 0..values.size {
    -values.sum() < shortfall(shares, cents, values, i) < values.sum()
  }
}

// Whether the shares that were rounded up are those that rounding down would have hurt the most. Of
// two that would have lost the same, the earlier comes first.
pub spec fn favors_the_neediest(shares: [Int], cents: Int, values: [Int]) -> Bool {
  shares.size == values.size and every up in 0..values.size {
    every down in 0..values.size {
      spared = shortfall(shares, cents, values, up) + values.sum()
      lost = shortfall(shares, cents, values, down)
      if spared < values.sum() and lost >= 0 { spared > lost or spared == lost and up < down }
    }
  }
}

// Returns the positions of `losses`, with the largest loss first, and the earlier of two that tie.
fn ranked(losses: [Int]) -> List<Int> {
  proved require every loss in losses { loss >= 0 }
  claim result.size == losses.size
  claim every i in result { 0 <= i < losses.size }
  claim every i in 0..losses.size { result.has(i) }
  claim every later in 0..result.size {
    every earlier in 0..later {
      (a, b) = (result[earlier], result[later])
      losses[a] > losses[b] or losses[a] == losses[b] and a < b
    }
  }

  var positions = List.filled_by(losses.size, i => i)
  positions.sort_by_int(i => -losses[i])
  positions
}

// Rounds each share down, and gives the cents that are left to those that lost the most by that.
pub fn by_value(cents: Cents, values: [Int]) -> List<Int> {
  proved require values.size > 0 and every value in values { value > 0 }
  claim result.sum() == cents
  claim is_within_a_cent(result, cents, values)
  claim favors_the_neediest(result, cents, values)

  // The harm: a share is negative, or a leftover cent makes the lesser of two values pay more.
  claim every share in result { 0 <= share <= cents }
  claim every a in 0..values.size {
    every b in 0..values.size {
      if values[a] < values[b] { result[a] <= result[b] }
    }
  }

  whole = values.sum()
  var shares = List<Int>(), losses = List<Int>()
  for at, value in values {
    invariant shares.size == at and losses.size == at
    invariant every i in 0..at {
      losses[i] == shortfall(shares, cents, values, i) and 0 <= losses[i] < whole and shares[i] >= 0
    }

    invariant shares.sum() * whole + losses.sum() == cents * values[..at].sum()
    invariant 0 <= losses.sum() <= at * whole

    exact = i128(cents) * i128(value)
    shares.push(Int(exact / i128(whole)))
    losses.push(Int(exact % i128(whole)))
  }

  neediest = ranked(losses)
  leftover = cents - shares.sum()
  prove 0 <= leftover <= values.size
  spec var shortfalls = losses
  for given in 0..leftover {
    invariant shares.size == values.size and shares.sum() == cents - (leftover - given)
    invariant shortfalls.size == values.size and shortfalls.sum() == (leftover - given) * whole
    invariant every i in 0..values.size { shortfalls[i] == shortfall(shares, cents, values, i) }
    invariant every rank, i in neediest {
      if rank < given {
        losses[i] > 0 and shortfalls[i] == losses[i] - whole
      } else {
        shortfalls[i] == losses[i]
      }
    }

    next = neediest[given]

    // The shortfalls add up to the cents that are left, so no cent goes to a share that's exact.
    prove every short in shortfalls { short <= losses[next] }
    prove losses[next] > 0
    shares[next] += 1
    spec shortfalls[next] -= whole
  }

  shares
}
