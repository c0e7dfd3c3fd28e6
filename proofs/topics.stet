// The lemmas about a model.

part of topics

// Whether `rules` has the model's topics, and its anchors along with a batch's.
spec fn Model.has_rules_after(self, batch: [Anchor], rules: Rules) -> Bool {
  rules.topic_count == @topic_count() and every anchor: Anchor {
    rules.anchors.has(anchor) == (@anchor_of(anchor.word) == anchor.topic or batch.has(anchor))
  }
}

// In an addition, choosing words from what the model remembers is the same as choosing them from
// all that it was given.
proof fn chooses_as_from_all_input(
  model: Model,
  documents: [List<Text>],
  anchors: [Anchor],
  collection: Collection,
  whole: [List<Text>],
  rules: Rules,
  vocabulary: Vocabulary,
) {
  require model.collection is some(earlier) and collection.follows(earlier, documents)
  require whole.size == collection.size()
  require every document, tokens in whole { tokens == collection.words_in(document) }
  require model.has_rules_after(anchors, rules), identical(rules.dropping, collection.dropping())
  require every word: Text { vocabulary.has(word) == is_kept(word, whole, rules) }

  claim every before: Input {
    every after: Input {
      if model.is_of(before.documents, before.rules) and after.follows(before, documents, anchors) {
        collection.is_of(after.documents, after.rules.dropping)
          and (every anchor: Anchor {
            rules.anchors.has(anchor) == after.rules.anchors.has(anchor)
          })
          and anchor_rules.can_all_be_kept(vocabulary, rules)
            == after.rules.has_sound_anchors(after.documents)
          and (every word: Text {
            vocabulary.has(word) == is_kept(word, after.documents, after.rules)
          })
          and every document, tokens in after.documents {
            collection.words_in(document).filter_map(word => vocabulary.id_of(word))
              == tokens.filter_map(word => vocabulary.id_of(word))
          }
      }
    }
  } by {
    prove collection.is_of(after.documents, after.rules.dropping)
    prove every anchor: Anchor { rules.anchors.has(anchor) == after.rules.anchors.has(anchor) }

    keeps_same_words(collection, after.documents, after.rules, whole, rules)
    keeps_same_tokens(collection, after.documents, after.rules.dropping, vocabulary)
  }
}

// An earlier document's old tokens and its new ids come from the same words, so they line up.
proof fn earlier_documents_line_up(
  model: Model,
  collection: Collection,
  words: growth.Words,
  ids: [List<Size>],
) {
  require model.document_count() <= collection.size(), ids.size == collection.size()
  require every document in 0..model.document_count() {
    model.tally.words_in(document)
        == collection.words_in(document).filter_map(word => words.before.id_of(word))
      and ids[document] == collection.words_in(document).filter_map(word => words.after.id_of(word))
  }

  claim every document in 0..model.document_count() {
    words.agree(model.tally.words_in(document), ids[document])
  } by {
    growth.staying_words_agree(words, collection.words_in(document))
  }
}

// A word that the batch doesn't anchor has the anchor that it had, if any.
proof fn only_batch_brings_anchors(
  model: Model,
  anchors: [Anchor],
  rules: Rules,
  vocabulary: Vocabulary,
  anchored: [Size?],
) {
  require model.has_rules_after(anchors, rules)
  require anchor_rules.are_looked_up(anchored, vocabulary, rules.anchors)
  claim every word: Text {
    if vocabulary.id_of(word) is some(id) and not anchors.any(anchor => anchor.word == word) {
      anchored[id] is none or anchored[id] == model.anchor_of(word)
    }
  }
}

// A saved run leaves out nothing that a model depends on.
internal proof fn saved_run_decides_model(first: Model, second: Model) {
  require identical(first.saved_run(), second.saved_run())
  claim identical(first, second)

  // It leaves out the ids, which follow from the words.
  words_decide_ids(first.vocabulary, second.vocabulary)

  // The only other things that it leaves out are the counts, which follow from the tokens.
  tokens_decide_counts(first.tally, second.tally)
}
