// Adding documents and anchors to a model. Where the new tokens start is in starting.tests.

import random
import /topics { Anchor, BadAnchor, Blend, Match, Model, Options }
import ./helpers/histories { Documents, Event, UnderFour, batch_of, options_of, perform }
import ./helpers/models { anchor, document_counts, model_of, two_topics }
import ./helpers/samples { spelled }

fn lengths(model: Model) -> List<Int> { document_counts(model).map(counts => counts.sum()) }

fn kept_words(model: Model, line: Str) -> Text {
  samples.tokens(line).filter(word => model.has_word(word)).join(" ")
}

test "new documents take the next numbers, and every call covers them" {
  var model =
    model_of("a b | c d", Options { ..two_topics, anchors: [anchor("a", 0), anchor("c", 1)] })
  model.train(5)
  before = document_counts(model)
  expect model.add(samples.documents("a e e | | c")) == 2
  expect model.document_count() == 5 and model.token_count() == 8 and model.sweeps == 5
  expect document_counts(model)[..2] == before and model.blend(3) is none

  matches = model.search(Blend.of([0.0, 1.0]) else panic("the weights are valid"), limit: 10)
  expect matches.size == 4 and matches.any(found => found.document == 4 and found.distance == 0.0)
}

test "a rare word that comes into range is kept in the earlier documents too, even after a save" {
  options = Options { ..two_topics, stop_words: ["the"], min_documents: 2 }
  var model = model_of("the a b b | the a c", options)
  expect model.token_count() == 2
  expect model.add(samples.documents("the b d")) == 2
  expect kept_words(model, "the a b c d") == "a b" and lengths(model) == [3, 1, 1]

  model = Model.restore(model.save())
  expect model.add(samples.documents("c d")) == 3
  expect kept_words(model, "the a b c d") == "a b c d" and lengths(model) == [3, 2, 2, 2]
}

test "a word that becomes too common is dropped everywhere, and can come back" {
  var model = model_of("a b | c d", Options { ..two_topics, max_document_share: 0.5 })
  expect model.token_count() == 4
  expect model.add([["a"]]) == 2
  expect not model.has_word("a") and model.token_count() == 3
  expect model.blend(2) is none and model.place(["a"]) is none

  expect model.add([["e"]]) == 3
  expect model.has_word("a") and model.token_count() == 6 and model.blend(2) is not none
}

test "a new anchor takes all its word's tokens at once, even if they were dropped" {
  var model = model_of("a b x | a b", Options { ..two_topics, min_documents: 2 })
  before = copy model
  expect model.token_count() == 4
  expect model.add(anchors: [anchor("x", 1), anchor("a", 0)]) == 2
  expect model.token_count() == 5 and model.counts_of_word("b") == before.counts_of_word("b")
  for sweeps in [0, 50] {
    model.train(sweeps)
    expect model.counts_of_word("x") == [0, 1] and model.counts_of_word("a") == [2, 0]
  }

  saved = model.save()
  expect model.add(anchors: [anchor("a", 0)]) == 2
  expect model.save() == saved
}

test "an anchor brings back a common word, and keeps it in later additions" {
  var model = model_of("a b | a c", Options { ..two_topics, max_document_share: 0.5 })
  _ = model.add(anchors: [anchor("a", 1)])
  expect model.counts_of_word("a") == [0, 2]
  _ = model.add([["a"]])
  expect model.counts_of_word("a") == [0, 3]
}

test "an anchor gives blends to the documents of a model that kept no word" {
  var model = model_of("a b | b c", Options { ..two_topics, max_document_share: 0.0 })
  expect model.counts() == [0, 0] and model.blend(0) is none and model.blend(1) is none
  _ = model.add(anchors: [anchor("b", 1)])
  expect model.counts() == [0, 2] and model.similar_to(0) == [Match { document: 1, distance: 0.0 }]
}

test "a batch that's refused, or empty, changes nothing" {
  options = Options { ..two_topics, stop_words: ["the"], anchors: [anchor("a", 0)] }
  var model = model_of("a b | c the", options)
  saved = model.save()
  first = anchor("b", 1)
  match each(0..=5) {
    0 => expect model.add([["z"]], [first, anchor("a", 1)]) fails BadAnchor.second_topic(Anchor {
      word: "a",
      topic: 1,
    })
    1 => expect model.add([["z"]], [first, anchor("b", 0)]) fails BadAnchor.second_topic(_)
    2 => expect model.add([["z"]], [first, anchor("the", 0)]) fails BadAnchor.stop_word(_)
    3 => expect model.add([["z"]], [first, anchor("q", 0)]) fails BadAnchor.not_in_documents(_)
    4 => expect model.add([["z"]], [first, anchor("z", 2)]) fails BadAnchor.no_such_topic(_)
    else => expect model.add() == 2
  }

  expect model.save() == saved
  expect model.add([["z"]], [first, anchor("z", 1)]) == 2
  expect model.counts_of_word("z") == [0, 1] and model.counts_of_word("b") == [0, 1]
}

fn without_topics(model: Model) -> List<(Size, Size)> {
  model.saved_run().snapshot.tokens.map(token => (token.document, token.word))
}

// The document and the topic of each of a word's tokens, in order.
fn tokens_of(model: Model, word: Str) -> List<(Size, Size)> {
  snapshot = model.saved_run().snapshot
  snapshot.tokens
    .filter(token => snapshot.words[token.word] == word)
    .map(token => (token.document, token.topic))
}

test "batches keep what a new model of them all would, and are refused just when it would be" (
  first: Documents,
  events: List<Event>,
  min_documents: UnderFour,
  quarters: UnderFour,
) {
  var whole = spelled(first), options = options_of(min_documents, quarters)
  var model = Model.new(whole, options, random.new(1))
  for event in events {
    saved = model.save()
    refusal = perform(edit model, event)
    (documents, anchors) = batch_of(event)
    joined = Options { ..options, anchors: options.anchors + anchors }
    fresh = Model.new(whole + documents, joined, random.new(2)) catch reason {
      expect refusal == reason and model.save() == saved
      continue
    }

    (run, fresh_run) = (model.saved_run(), fresh.saved_run())
    expect refusal is none and run.collection == fresh_run.collection
    expect run.snapshot.words == fresh_run.snapshot.words
    expect run.snapshot.anchors == fresh_run.snapshot.anchors
    expect run.snapshot.priors == fresh_run.snapshot.priors
    expect without_topics(model) == without_topics(fresh)
    expect model.counts().sum() == fresh.token_count()
    whole += documents
    options = joined
  }
}

test "an addition only moves the tokens of words that it anchors" (
  first: Documents,
  events: List<Event>,
  min_documents: UnderFour,
  quarters: UnderFour,
) {
  var model = Model.new(spelled(first), options_of(min_documents, quarters), random.new(1))
  for event in events {
    before = copy model
    if perform(edit model, event) is not none or event is :train(_) | :merge(_, _) { continue }
    expect model.sweeps == before.sweeps
    for word in before.saved_run().snapshot.words.filter(word => model.has_word(word)) {
      moved_to = batch_of(event).1.first_where(added => added.word == word)?.topic
      expect tokens_of(model, word).filter(((document, _)) => document < before.document_count())
        == tokens_of(before, word).map(((document, topic)) => (document, moved_to else topic))
    }
  }
}
