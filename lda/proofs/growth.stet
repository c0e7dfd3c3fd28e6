// Why each token that stays is found again in its place.

part of growth

// The words that stay are the same whether they're picked from those kept before or from those now.
pub proof fn staying_words_agree(words: Words, tokens: [Text]) {
  claim words.agree(
    tokens.filter_map(word => words.before.id_of(word)),
    tokens.filter_map(word => words.after.id_of(word)),
  )

  if tokens.size > 0 { staying_words_agree(words, tokens[..tokens.size - 1]) }
}

// If the tokens of the words that were kept take the topics of `staying` in turn, they're
// `staying`.
proof fn topics_are_taken_in_turn(tokens: [Token], staying: [Token], was_kept: [Bool], word: Int) {
  require is_marked(was_kept, word)
  require staying.map(token => token.word)
    == tokens.map(token => token.word).filter(id => is_marked(was_kept, id))
  require every at, token in tokens {
    if is_marked(was_kept, token.word) {
      topic_in_turn(tokens.map(each => each.word), at, staying, was_kept) == token.topic
    }
  }

  claim topics_of(tokens, word) == topics_of(staying, word)

  last = tokens.last() else return
  rest = tokens[..tokens.size - 1]
  ids = tokens.map(token => token.word)
  rest_ids = rest.map(token => token.word)
  prove ids == rest_ids + [last.word]
  prove every at in 0..rest.size { rest_ids[..at] == ids[..at] }
  if is_marked(was_kept, last.word) {
    prove staying.size == rest_ids.count(id => is_marked(was_kept, id)) + 1
    earlier = staying[..staying.size - 1]
    prove every at, token in rest {
      if is_marked(was_kept, token.word) {
        rest_ids[..at].count(id => is_marked(was_kept, id)) < earlier.size
      }
    }

    topics_are_taken_in_turn(rest, earlier, was_kept, word)
    prove staying[earlier.size].word == last.word and staying[earlier.size].topic == last.topic
  } else {
    topics_are_taken_in_turn(rest, staying, was_kept, word)
  }
}
