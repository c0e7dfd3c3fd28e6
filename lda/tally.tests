// Two topics, two documents and three words, the last of which is anchored to topic 1.
fn small_tally() -> Tally {
  var tally = Tally.new(2, 2, [none, none, 1])
  tally.add(Token { document: 0, word: 0, topic: 0 })
  tally.add(Token { document: 0, word: 2, topic: 1 })
  tally.add(Token { document: 1, word: 0, topic: 0 })
  tally
}

test "a token is counted for its topic, its word and its document" {
  tally = small_tally()
  expect tally.by_topic == [2, 1]
  expect tally.by_word == [[2, 0], [0, 0], [0, 1]]
  expect tally.by_document == [[1, 1], [1, 0]]
}

test "reassigning a token moves all three of its counts" {
  var tally = small_tally()
  tally.reassign(2, 1)
  expect tally.by_topic == [1, 2]
  expect tally.by_word == [[1, 1], [0, 0], [0, 1]]
  expect tally.by_document == [[1, 1], [0, 1]]
}

test "reassigning a token to its own topic changes nothing" {
  var tally = small_tally()
  tally.reassign(0, 0)
  expect tally == small_tally()
}

test "a token isn't admitted outside the tables, or away from its anchor" {
  (document, word, topic) = each((2, 0, 0), (0, 3, 0), (0, 0, 2), (0, 2, 0))
  expect not small_tally().admits(Token { document, word, topic })
}
