// A document's mix of topics, and how far apart two mixes are.

import math
import ./rounding { rounded }

// It's 0 for equal blends, and 1 for blends that have no topic in common.
pub type Distance = F64 where 0.0 <= it <= 1.0

// Each topic's share of a document's tokens. The shares add up to 1, apart from rounding.
//
// They leave out the prior, which would pull every short document toward an even mix, so that short
// documents would match each other whatever they were about.
pub type Blend { pub readonly shares: List<F64> }

pub Blend is Equal

// Makes a blend in proportion to a weight for each topic. Returns none if a weight is negative, or
// unless their total is finite and above 0.
pub fn Blend.of(weights: [F64]) -> Blend? {
  total = math.sum(weights)
  if weights.any(weight => weight < 0.0) or not total.is_finite() or total == 0.0 { return none }
  Blend { shares: weights.map(weight => weight / total) }
}

// The Hellinger distance between two blends of the same topics, to ten decimal places.
pub fn Blend.distance(self, other: Blend) -> Distance {
  require @shares.size == other.shares.size

  squares = math.sum_of_pairs(@shares, other.shares, (a, b) => (a.sqrt() - b.sqrt()).powi(2))

  // The sum's error can take this just over 1.
  rounded(min((squares / 2.0).sqrt(), 1.0))
}
