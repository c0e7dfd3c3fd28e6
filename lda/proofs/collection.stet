// The lemmas about a collection.

part of collection

proof fn looked_up_once(tokens: [Size], words: [Text], ids: [Size?], vocabulary: Vocabulary) {
  require every word in tokens { word < words.size }
  require ids == words.map(word => vocabulary.id_of(word))
  claim tokens.filter_map(word => ids[word])
    == tokens.map(word => words[word]).filter_map(word => vocabulary.id_of(word))

  if tokens.size > 0 {
    looked_up_once(tokens[..tokens.size - 1], words, ids, vocabulary)
  }
}

pub proof fn explains_alike(
  collection: Collection,
  first: Vocabulary,
  second: Vocabulary,
  tally: Tally,
) {
  require first.words == second.words, collection.explains(first, tally)
  claim collection.explains(second, tally)

  prove every document in 0..collection.size() {
    tally.words_in(document) == collection.words_in(document).filter_map(word => second.id_of(word))
  } by {
    words_decide_lookups(first, second, collection.words_in(document))
  }
}

// Leaving out the stop words loses no kept token.
pub proof fn keeps_same_tokens(
  collection: Collection,
  documents: [List<Text>],
  dropping: Dropping,
  vocabulary: Vocabulary,
) {
  require collection.is_of(documents, dropping)
  require every word in dropping.stop_words { not vocabulary.has(word) }
  claim every document, tokens in documents {
    collection.words_in(document).filter_map(word => vocabulary.id_of(word))
      == tokens.filter_map(word => vocabulary.id_of(word))
  } by {
    stop_words_have_no_ids(tokens, collection.stop_words, vocabulary)
  }
}

proof fn stop_words_have_no_ids(tokens: [Text], stop_words: [Text], vocabulary: Vocabulary) {
  require every word in stop_words { not vocabulary.has(word) }
  claim tokens.filter(word => not stop_words.has(word)).filter_map(word => vocabulary.id_of(word))
    == tokens.filter_map(word => vocabulary.id_of(word))

  if tokens.size > 0 {
    stop_words_have_no_ids(tokens[..tokens.size - 1], stop_words, vocabulary)
  }
}

// The same words are kept of what a collection remembers as of what it was given.
pub proof fn keeps_same_words(
  collection: Collection,
  documents: [List<Text>],
  rules: Rules,
  spelled: [List<Text>],
  remembered: Rules,
) {
  require collection.is_of(documents, rules.dropping),
    identical(remembered.dropping, rules.dropping)
  require spelled.size == collection.size()
  require every document, tokens in spelled { tokens == collection.words_in(document) }
  require every anchor in rules.anchors { remembered.anchors.has(anchor) }
  require every anchor in remembered.anchors { rules.anchors.has(anchor) }
  claim every word: Text {
    is_kept(word, spelled, remembered) == is_kept(word, documents, rules)
  } by {
    if not rules.dropping.stop_words.has(word) { same_frequency(spelled, documents, word) }
  }
}

proof fn same_frequency(first: [List<Text>], second: [List<Text>], word: Text) {
  require first.size == second.size
  require every at, tokens in first { tokens.has(word) == second[at].has(word) }
  claim first.count(tokens => tokens.has(word)) == second.count(tokens => tokens.has(word))

  if first.size > 0 {
    same_frequency(first[..first.size - 1], second[..second.size - 1], word)
  }
}
