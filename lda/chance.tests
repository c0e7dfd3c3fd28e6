import ./tally { Token }

fn expected_meetings(baseline: Baseline, first: Size, second: Size) -> F64 {
  baseline.meetings(baseline.scatter(first), baseline.scatter(second))
}

fn weighing(weights: [F64]) -> Baseline {
  documents = weights.map(weight => Group { count: 1.0, members: 1.0, weight })
  Baseline { documents, document_count: weights.size }
}

test "in documents of one weight, two words' shares of them multiply" {
  (first, second) = (each(1..=4), each(1..=4))
  meetings = expected_meetings(weighing([7.0; 4]), first, second)
  expect (meetings - F64(first * second) / 4.0).abs() < 1e-9
}

test "two words meet more often if one document is heavier" {
  // A word misses the lighter one with a chance of q, where (1 - q) + (1 - q^2) = 1.
  q = (F64(5.0).sqrt() - 1.0) / 2.0
  expected = (1.0 - q).powi(2) + (1.0 - q * q).powi(2)
  expect (expected_meetings(weighing([1.0, 2.0]), 1, 1) - expected).abs() < 1e-9
}

// No finite weights fit these exactly, so each round drives them further apart.
test "documents that each hold all of the last one's words still get a baseline" {
  var tally = Tally.new(1, 40, List.filled(40, none))
  for document in 0..40 {
    for word in 0..=document { tally.add(Token { document, word, topic: 0 }) }
  }

  // A word that's everywhere meets another in all of that one's documents.
  frequency = each(1, 20, 40)
  expect (expected_meetings(Baseline.of(tally), 40, frequency) - F64(frequency)).abs() < 1e-9
}
