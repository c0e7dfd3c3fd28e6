// Training: what a sweep draws, and what it leaves alone.

import random
import topics { Anchor, Model, Options, generator_of, tally_of }
import ./helpers/models { FewTopics, generated, main_topic, three_topics, trained }
import ./helpers/samples { Word, spelled }
import ./helpers/textbook { Textbook }

test "training gives each theme a topic of its own" {
  model = trained(samples.themed_documents(), seed: each(0..5))
  expect [0, 1, 2].map(document => main_topic(model, document)).sorted() == [0, 1, 2]
  for document in 0..30 {
    expect main_topic(model, document) == main_topic(model, document % 3)
  }
}

// Trains a new model beside the textbook's sampler, which is told the priors that it should have.
fn expect_textbook_run(documents: [List<Text>], options: Options, alpha: F64, beta: F64, seed: u8) {
  var model = Model.new(documents, options, random.new(seed))
  words = Set.of(documents.flat_map(tokens => tokens))
    .keys()
    .filter(word => not options.stop_words.has(word))
  anchored_words: List<Size> = options.anchors.filter_map(anchor => words.find(anchor.word))
  textbook = Textbook {
    topic_count: options.topic_count,
    word_count: words.size,
    alpha,
    beta,
    anchored_words,
  }

  var tokens = copy tally_of(model).tokens, rng = generator_of(model)
  for sweeps in [0, 1, 3] {
    model.train(sweeps)
    for _ in 0..sweeps { textbook.sweep(edit tokens, edit rng) }
    expect tally_of(model).tokens == tokens
  }
}

test "training draws what the textbook would, with the caller's priors" (
  words: List<List<Word>>,
  topic_count: FewTopics,
  seed: u8,
) {
  (alpha, beta) = each((0.02, 0.9), (3.0, 0.2))
  anchored = [Anchor { word: "w1", topic: topic_count - 1 }]
  options = Options { topic_count, alpha, beta, anchors: anchored, stop_words: ["w0"] }
  expect_textbook_run(spelled(words + [[1, 2]]), options, alpha, beta, seed)
}

test "training after an addition draws what the textbook would, over the whole collection" {
  documents = samples.themed_documents()
  var model = trained(documents[..4], Options { ..three_topics, alpha: 0.4, beta: 0.2 })
  _ = model.add(documents[4..])

  textbook = Textbook { topic_count: 3, word_count: 36, alpha: 0.4, beta: 0.2, anchored_words: [] }
  var tokens = copy tally_of(model).tokens, rng = generator_of(model)
  model.train(1)
  textbook.sweep(edit tokens, edit rng)
  expect tally_of(model).tokens == tokens and tokens.size == 600 and model.sweeps == 101
}

test "the default priors are 0.1 and 0.01" {
  expect_textbook_run(samples.themed_documents(), three_topics, alpha: 0.1, beta: 0.01, seed: 1)
}

test "the counts add up to the tokens kept, after every sweep" (
  words: List<List<Word>>,
  topic_count: FewTopics,
  seed: u8,
) {
  documents = spelled(words)
  all_tokens = documents.flat_map(tokens => tokens)
  kept =
    all_tokens.filter(word => word != "w0" and documents.count(tokens => tokens.has(word)) >= 2)
  options = Options { topic_count, stop_words: ["w0"], min_documents: 2 }
  var model = Model.new(documents, options, random.new(seed))
  for _ in 0..3 {
    expect model.token_count() == kept.size and model.counts().sum() == kept.size
    for word in Set.of(all_tokens) {
      total = model.counts_of_word(word).map(counts => counts.sum())
      expect total == if kept.has(word) { kept.count(other => other == word) } else { none }
    }

    for document, tokens in documents {
      expect model.counts_of_document(document).sum() == tokens.count(word => kept.has(word))
    }

    model.train(1)
  }
}

test "a run that pauses ends as one that doesn't" (
  words: List<List<Word>>,
  topic_count: FewTopics,
  seed: u8,
) {
  var whole = generated(words, topic_count, seed)
  var paused = generated(words, topic_count, seed)
  before = each(0..=4)
  whole.train(4)
  paused.train(before)
  paused.train(4 - before)
  expect paused.save() == whole.save() and paused.sweeps == 4
}

test "other random numbers give another run" {
  documents = samples.themed_documents()
  expect tally_of(Model.new(documents, three_topics, random.new(1))).tokens
    != tally_of(Model.new(documents, three_topics, random.new(2))).tokens
}

test "a model with no tokens trains, and counts nothing" {
  model = trained(each([], samples.documents(" | ")))
  expect model.token_count() == 0 and model.counts() == [0, 0, 0]
}
