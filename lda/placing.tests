// These tests go through a Model, so that they also cover what it passes to this module.

import random
import /topics { Anchor, Model, Options }
import /tests/helpers/models { FewTopics }
import /tests/helpers/samples { Word, spelled }
import ./snapshot { SavedRun, Snapshot }
import ./tally { Token }

fn is_under_a_tenth(model: Model, topic: Size) -> Bool {
  10 * model.counts()[topic] * model.topic_count() < model.token_count()
}

// How likely each topic is to produce each token whose word the model has.
fn plain_likelihoods(model: Model, word_count: Size, beta: F64, tokens: [Text]) -> List<List<F64>> {
  sizes = model.counts().map(count => F64(count) + F64(word_count) * beta)
  largest = sizes.max_by(size => size) else panic("there are topics")
  var rows = List<List<F64>>()
  for word in tokens {
    counts = model.counts_of_word(word) else continue
    rows.push(List.filled_by(counts.size, topic => match model.anchor_of(word) {
      some(anchor) => if topic == anchor { 1.0 } else { 0.0 }
      none if is_under_a_tenth(model, topic) => (F64(counts[topic]) + beta) / largest
      none => F64(counts[topic]) / sizes[topic] + beta / largest
    }))
  }

  rows
}

// Shares out one token at a time, and makes all 1,000 rounds.
fn plain_shares(likelihoods: [List<F64>], topic_count: Size, alpha: F64) -> List<F64> {
  var counts = List.filled(topic_count, 0.0)
  for _ in 0..1000 {
    var next = List.filled(topic_count, 0.0)
    for row in likelihoods {
      var total = 0.0
      for topic in 0..topic_count { total += (counts[topic] + alpha) * row[topic] }
      for topic in 0..topic_count { next[topic] += (counts[topic] + alpha) * row[topic] / total }
    }

    counts = next
  }

  counts.map(count => count / F64(likelihoods.size))
}

fn expect_plain_place(documents: [List<Text>], options: Options, seed: u8, tokens: [Text]) {
  model = Model.new(documents, options, random.new(seed))
  word_count = Set.of(documents.flat_map(words => words)).size
  expect_plain_shares(
    model,
    word_count,
    Priors { alpha: options.alpha, beta: options.beta },
    tokens,
  )
}

fn expect_plain_shares(model: Model, word_count: Size, priors: Priors, tokens: [Text]) {
  likelihoods = plain_likelihoods(model, word_count, priors.beta, tokens)
  placed = model.place(tokens) else panic("the model has one of the words")

  // Each round that's skipped would have moved less than a billionth.
  for topic, share in plain_shares(likelihoods, model.topic_count(), priors.alpha) {
    expect (placed.shares[topic] - share).abs() < 1e-6
  }
}

type Query = List<Word> where it.size <= 12

test "a document is placed as a plain version would place it" (
  words: List<List<Word>>,
  query: Query,
  topic_count: FewTopics,
  seed: u8,
) {
  (alpha, beta) = each((0.02, 0.9), (3.0, 0.2))
  anchors = [Anchor { word: "w1", topic: topic_count - 1 }]
  documents = spelled(words + [[1, 2]])
  tokens = (query + [2]).map(word => "w{word}")
  expect_plain_place(documents, Options { topic_count, alpha, beta, anchors }, seed, tokens)
}

// Some words are far commoner than others, so that some topics are far larger.
test "a topic with none of a document's words never gets more of it than a topic with some" (
  runs: List<(Word, u8)>,
  query: Query,
  topic_count: FewTopics,
  seed: u8,
) {
  (alpha, beta) = each((0.1, 0.01), (0.02, 0.9), (3.0, 0.2))
  anchors = [Anchor { word: "w1", topic: 0 }]
  documents = (runs + [(1, 200), (2, 1)]).map(((word, count)) => List.filled(count, "w{word}"))
  model = Model.new(documents, Options { topic_count, alpha, beta, anchors }, random.new(seed))
  tokens = (query + [2]).map(word => "w{word}")
  placed = model.place(tokens) else panic("the model has w2")

  var related = List<F64>(), unrelated = List<F64>()
  for topic, share in placed.shares {
    has_some = tokens.any(word => model.counts_of_word(word) is some(counts) and counts[topic] > 0)
    if has_some { related.push(share) } else { unrelated.push(share) }
  }

  expect unrelated.all(share => related.all(other => share <= other))
}

// For each topic, its tokens of the word a, and a number whose cube is its tokens of b.
type Few = Size where it <= 10
type Sizes = List<(Few, Few)> where 2 <= it.size <= 6

// Training would seldom leave topics of such different sizes.
fn lopsided(sizes: Sizes, priors: Priors) -> Model {
  var tokens = List<Token>()
  for topic, (of_a, of_b) in sizes {
    tokens.grow_by(of_a, Token { document: 0, word: 0, topic })
    tokens.grow_by(of_b.pow(3), Token { document: 0, word: 1, topic })
  }

  snapshot = Snapshot {
    topic_count: sizes.size,
    document_count: 1,
    words: ["a", "b"],
    anchors: [none, none],
    tokens,
    priors,
    rng: (0, 0, 0, 1),
    sweeps: 0,
  }

  Model.restore(SavedRun { snapshot, collection: none }.encode())
}

test "a nearly empty topic never gets more of a word than a topic with more of its tokens" (
  sizes: Sizes,
  any_priors: Priors,
  repeats: Few,
) {
  model = lopsided(sizes, each(Priors { alpha: 0.1, beta: 0.01 }, any_priors))
  for word in samples.tokens("a b") {
    counts = model.counts_of_word(word) else panic("the model has this word")
    placed = model.place(List.filled(repeats + 1, word)) else panic("the model has this word")
    for topic, share in placed.shares {
      if not is_under_a_tenth(model, topic) { continue }
      for other, count in counts {
        if count > counts[topic] { expect share <= placed.shares[other] }
      }
    }
  }
}

test "among topics of any sizes, a document is placed as a plain version would place it" (
  sizes: Sizes,
) {
  priors = each(Priors { alpha: 0.1, beta: 0.01 }, Priors { alpha: 3.0, beta: 0.9 })
  tokens = samples.tokens(each("a", "a a b"))
  expect_plain_shares(lopsided(sizes, priors), word_count: 2, priors, tokens)
}

// An untrained model's topics are nearly alike, and a large beta makes them more so.
test "placing goes on for as long as topics that are hard to tell apart need" {
  documents = samples.themed_documents()
  options = Options { topic_count: each(3, 40), alpha: 0.01, beta: each(0.01, 50.0) }
  expect_plain_place(documents, options, seed: 1, tokens: documents[0] + documents[1])
}

// What placing is meant to make greatest: the log of the tokens' probability, given that the first
// of two topics has `count` of them, and of the prior's.
fn fit(likelihoods: [List<F64>], alpha: F64, count: F64) -> F64 {
  first = (count + alpha) / (F64(likelihoods.size) + 2.0 * alpha)
  second = 1.0 - first
  var total = alpha * (first.ln() + second.ln())
  for row in likelihoods { total += (first * row[0] + second * row[1]).ln() }
  total
}

// This has no rounds, so it can't share a mistake in them.
test "no other blend fits a document better than the one that it's given" {
  options = Options { topic_count: 2, alpha: each(0.1, 2.0), beta: 0.5 }
  var model = Model.new(samples.documents("a a a b a | b c c | a b"), options, random.new(1))
  model.train(20)
  tokens = samples.tokens(each("b", "a c", "a b b c c c"))
  likelihoods = plain_likelihoods(model, 3, options.beta, tokens)
  placed = model.place(tokens) else panic("the model has these words")
  best = fit(likelihoods, options.alpha, placed.shares[0] * F64(tokens.size))
  for step in 0..=1000 {
    expect fit(likelihoods, options.alpha, F64(step * tokens.size) / 1000.0) <= best + 1e-12
  }
}
