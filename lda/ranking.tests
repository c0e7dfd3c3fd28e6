import ./tally { Token }

// Makes a tally of one document, from each word's count in each of two topics.
fn tally_of(by_word: [[Size; 2]]) -> Tally {
  var tally = Tally.new(2, 1, List.filled(by_word.size, none))
  for word, counts in by_word {
    for topic, count in counts {
      for _ in 0..count { tally.add(Token { document: 0, word, topic }) }
    }
  }

  tally
}

test "a word that's common everywhere comes after rarer ones of the topic's own" {
  tally = tally_of([[50, 50], [2, 0], [8, 0], [0, 10]])
  expect distinctive(tally, 0, 10) == [2, 1, 0]
  expect distinctive(tally, 1, 10) == [3, 0]
  expect distinctive(tally, 0, 1) == [2]
  expect distinctive(tally, 0, 0) == []
}

test "a topic that has every token lists its commonest words, and an empty one lists none" {
  tally = tally_of([[1, 0], [3, 0], [1, 0]])
  expect distinctive(tally, 0, 10) == [1, 0, 2]
  expect distinctive(tally, 1, 10) == []
}

test "of two words with the same score, the one with more tokens comes first" {
  // One token at 4 / 9 of the word's usual rate ties with two at 2 / 3 of it.
  expect distinctive(tally_of([[1, 2], [2, 2], [9, 0]]), 0, 10) == [2, 1, 0]
}
