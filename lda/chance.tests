import ./tally { Token }

// Takes the documents that each word is in.
fn expected_meetings(baseline: Baseline, first: [Size], second: [Size]) -> F64 {
  baseline.meetings(baseline.scatter(BitSet.of(first)), baseline.scatter(BitSet.of(second)))
}

fn first_documents(count: Size) -> List<Size> { List.filled_by(count, document => document) }

// Makes each document a group of its own.
fn weighing(weights: [F64]) -> Baseline {
  Baseline {
    lengths: List.filled_by(weights.size, at => at + 1),
    documents: List.filled_by(weights.size, at => {
      Group { count: F64(at + 1), members: 1.0, weight: weights[at] }
    }),
    document_count: weights.size,
  }
}

test "in documents of one weight, two words' shares of them multiply" {
  (first, second) = (each(1..=4), each(1..=4))
  meetings = expected_meetings(weighing([7.0; 4]), first_documents(first), first_documents(second))
  expect (meetings - F64(first * second) / 4.0).abs() < 1e-9
}

test "two words meet more often if they're in a heavier document" {
  // A word misses the lighter one with a chance of q, where (1 - q) + (1 - q^2) = 1.
  q = (F64(5.0).sqrt() - 1.0) / 2.0
  expect (expected_meetings(weighing([1.0, 2.0]), [1], [1]) - (1.0 - q * q)).abs() < 1e-9
}

test "two words that are in a lighter document meet as if all documents were alike" {
  expect expected_meetings(weighing([1.0, 2.0]), [0], [0]) == 0.5
}

// No finite weights fit these exactly, so each round drives them further apart.
test "documents that each hold all of the last one's words still get a baseline" {
  var tally = Tally.new(1, 40, List.filled(40, none))
  for document in 0..40 {
    for word in 0..=document { tally.add(Token { document, word, topic: 0 }) }
  }

  // A word that's everywhere meets another in all of that one's documents.
  frequency = each(1, 20, 40)
  documents = first_documents(40)
  meetings = expected_meetings(Baseline.of(tally), documents, documents.last_items(frequency))
  expect (meetings - F64(frequency)).abs() < 1e-9
}
