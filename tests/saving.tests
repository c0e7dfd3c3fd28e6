// Saving a run and restoring it.

import random
import topics { Anchor, Model, Options, RestoreError, priors_of, tally_of }
import ./helpers/histories { Documents, Event, UnderFour, options_of, perform }
import ./helpers/models { FewTopics, a_and_b, generated, model_of, three_topics, two_topics }
import ./helpers/samples { Word, spelled }

test "a run that's saved and restored ends as one that wasn't" (
  words: List<List<Word>>,
  topic_count: FewTopics,
  seed: u8,
) {
  var whole = generated(words, topic_count, seed), paused = generated(words, topic_count, seed)
  before = each(0..=4)
  whole.train(4)
  paused.train(before)
  var resumed = Model.restore(paused.save())
  resumed.train(4 - before)
  expect resumed.save() == whole.save() and resumed.topics() == whole.topics()
  expect tally_of(resumed) == tally_of(whole)
    and priors_of(resumed) == priors_of(whole)
    and resumed.sweeps == 4
}

// The proofs are about the source. This also tries the built code, with enough topics for vectors.
test "a long run of many topics ends alike, though it's restored every few sweeps" {
  anchored = [Anchor { word: "sea0", topic: 1 }]
  options = Options { topic_count: each(2, 33, 300), anchors: anchored, stop_words: ["sky0"] }
  documents = samples.themed_documents()[..6] + [[], samples.tokens("sky0")]
  var whole = Model.new(documents, options, random.new(1))
  var paused = copy whole
  for sweeps in 0..25 {
    paused.train(sweeps)
    paused = Model.restore(paused.save())
  }

  whole.train(300)
  expect tally_of(paused) == tally_of(whole) and paused.save() == whole.save()
}

test "a merged run that's saved and restored ends as one that wasn't" {
  var whole = model_of("a b c a | b c d | d e a", three_topics)
  var paused = copy whole
  whole.train(5)
  whole.merge(2, 1)
  whole.train(20)

  paused.train(5)
  paused.merge(2, 1)
  paused = Model.restore(paused.save())
  paused.train(20)
  expect paused.save() == whole.save()
}

test "the same additions, merges and sweeps end alike, wherever the run is saved and restored" (
  first: Documents,
  events: List<(Event, Bool)>,
  min_documents: UnderFour,
  quarters: UnderFour,
) {
  var whole = Model.new(spelled(first), options_of(min_documents, quarters), random.new(1))
  var paused = copy whole
  for (event, is_restored) in events {
    if is_restored { paused = Model.restore(paused.save()) }
    expect perform(edit paused, event) == perform(edit whole, event)
  }

  expect paused.save() == whole.save() and paused.topics() == whole.topics()
}

test "a model with more counts than the caller allows isn't restored" {
  // Two topics, for each of three words, one document and the whole.
  saved = a_and_b("a b c").save()
  expect Model.restore(saved, max_counts: 10).token_count() == 3
  expect Model.restore(saved, max_counts: 9) fails :too_large
}

test "a refusal to restore says why" {
  expect Model.restore([1, 2, 3]) fails RestoreError(reason)
    and "{reason}" == "these bytes are damaged, or aren't a saved topic model"

  saved = model_of("a b | c d", two_topics).save()
  expect Model.restore(saved, max_counts: 1) fails RestoreError(reason)
    and "{reason}" == "the saved topic model has more counts than max_counts allows"
}
