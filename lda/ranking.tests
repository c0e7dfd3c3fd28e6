import ./tally { Token }

// Makes a tally of one document, from each word's count in each of two topics.
fn tally_of_counts(by_word: [[Size; 2]]) -> Tally {
  var tally = Tally.new(2, 1, List.filled(by_word.size, none))
  for word, counts in by_word {
    for topic, count in counts {
      for _ in 0..count { tally.add(Token { document: 0, word, topic }) }
    }
  }

  tally
}

test "a word that's common everywhere comes after rarer ones of the topic's own" {
  tally = tally_of_counts([[50, 50], [2, 0], [8, 0], [0, 10]])
  expect distinctive(tally, 0, 10) == [2, 1, 0]
  expect distinctive(tally, 1, 10) == [3, 0]
  expect distinctive(tally, 0, 1) == [2]
  expect distinctive(tally, 0, 0) == []
}

test "a topic that has every token lists its commonest words, and an empty one lists none" {
  tally = tally_of_counts([[1, 0], [3, 0], [1, 0]])
  expect distinctive(tally, 0, 10) == [1, 0, 2]
  expect distinctive(tally, 1, 10) == []
}

test "of two words with the same score, the one with more tokens comes first" {
  // One token at 4 / 9 of the word's usual rate ties with two at 2 / 3 of it.
  expect distinctive(tally_of_counts([[1, 2], [2, 2], [9, 0]]), 0, 10) == [2, 1, 0]
}

// A word's score in topic 0 is a multiple of the logarithm of this fraction: its rate there over
// its rate in all, to the power of its count there.
fn exact_score(tally: Tally, word: Size) -> (Int, Int) {
  counts = tally.by_word[word]
  above: Int = counts[0] * tally.tokens.size
  below: Int = tally.by_topic[0] * counts.sum()
  (above.pow(counts[0]), below.pow(counts[0]))
}

fn is_ranked_before(tally: Tally, first: Size, second: Size) -> Bool {
  (first_above, first_below) = exact_score(tally, first)
  (second_above, second_below) = exact_score(tally, second)
  (first_above * second_below, tally.by_word[first][0], -first)
    > (second_above * first_below, tally.by_word[second][0], -second)
}

// Ties are too rare for generated inputs to find.
test "in every small collection, two words are ranked as exact arithmetic would rank them" {
  (first, second, others) = (each(1..=2), each(1..=4), each(0..=9))
  for first_elsewhere in 0..=3 {
    for second_elsewhere in 0..=6 {
      for others_elsewhere in 0..=5 {
        tally = tally_of_counts([
          [first, first_elsewhere],
          [second, second_elsewhere],
          [others, others_elsewhere],
        ])
        ranked = distinctive(tally, 0, 10).filter(word => word < 2)
        expect is_ranked_before(tally, ranked[0], ranked[1])
      }
    }
  }
}
