// Placing a new document, including among topics that are nearly empty.

import random
import topics { Anchor, Model, Options, TopicCount }
import /lda/sampler { Priors }
import /lda/snapshot { SavedRun, Snapshot }
import /lda/tally { Token }
import ./helpers/models {
  FewTopics, a_and_b, found_documents, generated, goal_and_bread, is_near, main_topic, model_of,
  placed, three_topics, trained,
}
import ./helpers/samples { Word, spelled }

test "a new document is placed among the themes of its words" {
  model = trained(samples.themed_documents())
  blend = placed(model, "sea1 sea2 sea2 sky7 unheard")
  for document, share in [0.75, 0.25, 0.0] {
    expect (blend.shares[main_topic(model, document)] - share).abs() < 0.01
  }

  expect found_documents(model.search(blend)).sorted() == List.filled_by(10, at => 3 * at)
}

test "a word of two themes is placed by the words around it" {
  var documents = samples.themed_documents()
  for document in 0..30 {
    if document % 3 != 2 { documents[document].extend(samples.tokens("blue blue")) }
  }

  model = trained(documents)
  expect placed(model, "blue sea1 sea2").shares[main_topic(model, 0)] > 0.95
  expect placed(model, "blue sky1 sky2").shares[main_topic(model, 1)] > 0.95
}

test "a rare word is placed with its theme, and not in a topic that has no tokens" {
  sea = samples.tokens("buoy" + " sea".repeat(40))
  sky = samples.tokens("kite" + " sky".repeat(40))
  anchored = [Anchor { word: "sea", topic: 0 }, Anchor { word: "sky", topic: 1 }]
  documents = List.filled(2, sea) + List.filled(2, sky)
  model = trained(documents, Options { ..three_topics, anchors: anchored })
  expect model.counts() == [82, 82, 0]
  expect placed(model, "buoy").shares[0] > 0.99
}

test "an anchored word is placed in its topic, whatever is around it" {
  blend = placed(a_and_b("a b"), "a a a a a a a a a b")
  expect is_near(blend.shares[0], 0.9) and is_near(blend.shares[1], 0.1)
}

test "a document with no known word has no place" {
  expect a_and_b("a b").place(samples.tokens(each("", "c d"))) is none
}

test "placing works at the ends of the priors' range" {
  options = Options { topic_count: 5, alpha: each(1e-50, 1e50), beta: each(1e-50, 1e50) }
  blend = placed(trained(samples.documents("a b | b c"), options), "a c c")
  expect is_near(blend.shares.sum(), 1.0)
}

test "placing a document changes neither the model nor the rest of its run" (
  words: List<List<Word>>,
  new_words: List<Word>,
  topic_count: FewTopics,
  seed: u8,
) {
  var used = generated(words, topic_count, seed), untouched = generated(words, topic_count, seed)
  tokens = spelled([new_words])[0]
  expect used.place(tokens) == used.place(tokens.reversed())
  expect used.save() == untouched.save()
  used.train(2)
  untouched.train(2)
  expect used.save() == untouched.save()
}

// Topic 1 has bread twice, rye once, and one of the ten tokens of cup. Any later topic is empty.
fn with_small_topic(goals: Size, topic_count: TopicCount = 2) -> Model {
  var model = model_of("goal ".repeat(goals) + "| bread", Options { ..goal_and_bread, topic_count })
  _ = model.add(samples.documents("goal" + " cup".repeat(9) + " | bread cup rye"))
  spare = List.filled(topic_count - 2, Size(0))
  expect model.counts() == [goals + 10, 4] + spare and model.counts_of_word("cup") == [9, 1] + spare
  model
}

test "a nearly empty topic doesn't capture a search, but keeps the words that only it has" {
  model = with_small_topic(1000)
  cup = placed(model, "cup")
  expect cup.shares[0] > 0.95
  expect model.search(cup, limit: 2).map(found => found.document) == [0, 2]
  expect placed(model, "rye").shares[1] > 0.99 and placed(model, "bread").shares == [0.0, 1.0]
}

test "a topic is only nearly empty if it has under a tenth of the average" {
  expect placed(with_small_topic(67), "cup").shares[0] > 0.95
  expect placed(with_small_topic(66), "cup").shares[1].to_fixed(2) == "0.92"
}

test "an empty topic counts toward the average" {
  (topic_count, share) = each((3, "0.93"), (2, "0.01"))
  expect placed(with_small_topic(67, topic_count), "cup").shares[1].to_fixed(2) == share
}

test "a nearly empty topic doesn't capture the documents that are added" {
  var model = with_small_topic(1000)
  _ = model.add(List.filled(100, ["cup"]))
  expect model.counts_of_word("cup") is some(counts) and counts[0] > 100
}

// The rest compare placing with a plain version, or hold it to a rule on generated models.

fn is_under_a_tenth(model: Model, topic: Size) -> Bool {
  10 * model.counts()[topic] * model.topic_count() < model.token_count()
}

// How likely each topic is to produce each token whose word the model has.
fn plain_likelihoods(model: Model, word_count: Size, beta: F64, tokens: [Text]) -> List<List<F64>> {
  sizes = model.counts().map(count => F64(count) + F64(word_count) * beta)
  largest = sizes.max_by(size => size) else panic("there are topics")
  var rows = List<List<F64>>()
  for word in tokens {
    counts = model.counts_of_word(word) else continue
    rows.push(List.filled_by(counts.size, topic => match model.anchor_of(word) {
      some(anchor) => if topic == anchor { 1.0 } else { 0.0 }
      none if is_under_a_tenth(model, topic) => (F64(counts[topic]) + beta) / largest
      none => F64(counts[topic]) / sizes[topic] + beta / largest
    }))
  }

  rows
}

// Shares out one token at a time, and makes all 1,000 rounds.
fn plain_shares(likelihoods: [List<F64>], topic_count: Size, alpha: F64) -> List<F64> {
  var counts = List.filled(topic_count, 0.0)
  for _ in 0..1000 {
    var next = List.filled(topic_count, 0.0)
    for row in likelihoods {
      var total = 0.0
      for topic in 0..topic_count { total += (counts[topic] + alpha) * row[topic] }
      for topic in 0..topic_count { next[topic] += (counts[topic] + alpha) * row[topic] / total }
    }

    counts = next
  }

  counts.map(count => count / F64(likelihoods.size))
}

fn expect_plain_place(documents: [List<Text>], options: Options, seed: u8, tokens: [Text]) {
  model = Model.new(documents, options, random.new(seed))
  word_count = Set.of(documents.flat_map(words => words)).size
  expect_plain_shares(
    model,
    word_count,
    Priors { alpha: options.alpha, beta: options.beta },
    tokens,
  )
}

fn expect_plain_shares(model: Model, word_count: Size, priors: Priors, tokens: [Text]) {
  likelihoods = plain_likelihoods(model, word_count, priors.beta, tokens)
  blend = model.place(tokens) else panic("the model has one of the words")

  // Each round that's skipped would have moved less than a billionth.
  for topic, share in plain_shares(likelihoods, model.topic_count(), priors.alpha) {
    expect (blend.shares[topic] - share).abs() < 1e-6
  }
}

type Query = List<Word> where it.size <= 12

test "a document is placed as a plain version would place it" (
  words: List<List<Word>>,
  query: Query,
  topic_count: FewTopics,
  seed: u8,
) {
  (alpha, beta) = each((0.02, 0.9), (3.0, 0.2))
  anchors = [Anchor { word: "w1", topic: topic_count - 1 }]
  documents = spelled(words + [[1, 2]])
  tokens = (query + [2]).map(word => "w{word}")
  expect_plain_place(documents, Options { topic_count, alpha, beta, anchors }, seed, tokens)
}

// Some words are far commoner than others, so that some topics are far larger.
test "a topic with none of a document's words never gets more of it than a topic with some" (
  runs: List<(Word, u8)>,
  query: Query,
  topic_count: FewTopics,
  seed: u8,
) {
  (alpha, beta) = each((0.1, 0.01), (0.02, 0.9), (3.0, 0.2))
  anchors = [Anchor { word: "w1", topic: 0 }]
  documents = (runs + [(1, 200), (2, 1)]).map(((word, count)) => List.filled(count, "w{word}"))
  model = Model.new(documents, Options { topic_count, alpha, beta, anchors }, random.new(seed))
  tokens = (query + [2]).map(word => "w{word}")
  blend = model.place(tokens) else panic("the model has w2")

  var related = List<F64>(), unrelated = List<F64>()
  for topic, share in blend.shares {
    has_some = tokens.any(word => model.counts_of_word(word) is some(counts) and counts[topic] > 0)
    if has_some { related.push(share) } else { unrelated.push(share) }
  }

  expect unrelated.all(share => related.all(other => share <= other))
}

// For each topic, its tokens of the word a, and a number whose cube is its tokens of b.
type UpToTen = Size where it <= 10
type Sizes = List<(UpToTen, UpToTen)> where 2 <= it.size <= 6

// Training would seldom leave topics of such different sizes.
fn lopsided(sizes: Sizes, priors: Priors) -> Model {
  var tokens = List<Token>()
  for topic, (of_a, of_b) in sizes {
    tokens.grow_by(of_a, Token { document: 0, word: 0, topic })
    tokens.grow_by(of_b.pow(3), Token { document: 0, word: 1, topic })
  }

  snapshot = Snapshot {
    topic_count: sizes.size,
    document_count: 1,
    words: ["a", "b"],
    anchors: [none, none],
    tokens,
    priors,
    rng: (0, 0, 0, 1),
    sweeps: 0,
  }

  Model.restore(SavedRun { snapshot, collection: none }.encode())
}

test "a nearly empty topic never gets more of a word than a topic with more of its tokens" (
  sizes: Sizes,
  any_priors: Priors,
  repeats: UpToTen,
) {
  model = lopsided(sizes, each(Priors { alpha: 0.1, beta: 0.01 }, any_priors))
  for word in samples.tokens("a b") {
    counts = model.counts_of_word(word) else panic("the model has this word")
    blend = model.place(List.filled(repeats + 1, word)) else panic("the model has this word")
    for topic, share in blend.shares {
      if not is_under_a_tenth(model, topic) { continue }
      for other, count in counts {
        if count > counts[topic] { expect share <= blend.shares[other] }
      }
    }
  }
}

test "among topics of any sizes, a document is placed as a plain version would place it" (
  sizes: Sizes,
) {
  priors = each(Priors { alpha: 0.1, beta: 0.01 }, Priors { alpha: 3.0, beta: 0.9 })
  tokens = samples.tokens(each("a", "a a b"))
  expect_plain_shares(lopsided(sizes, priors), word_count: 2, priors, tokens)
}

// An untrained model's topics are nearly alike, and a large beta makes them more so.
test "placing goes on for as long as topics that are hard to tell apart need" {
  documents = samples.themed_documents()
  options = Options { topic_count: each(3, 40), alpha: 0.01, beta: each(0.01, 50.0) }
  expect_plain_place(documents, options, seed: 1, tokens: documents[0] + documents[1])
}

// What placing is meant to make greatest: the log of the tokens' probability, given that the first
// of two topics has `count` of them, and of the prior's.
fn fit(likelihoods: [List<F64>], alpha: F64, count: F64) -> F64 {
  first = (count + alpha) / (F64(likelihoods.size) + 2.0 * alpha)
  second = 1.0 - first
  var total = alpha * (first.ln() + second.ln())
  for row in likelihoods { total += (first * row[0] + second * row[1]).ln() }
  total
}

// This has no rounds, so it can't share a mistake in them.
test "no other blend fits a document better than the one that it's given" {
  options = Options { topic_count: 2, alpha: each(0.1, 2.0), beta: 0.5 }
  var model = Model.new(samples.documents("a a a b a | b c c | a b"), options, random.new(1))
  model.train(20)
  tokens = samples.tokens(each("b", "a c", "a b b c c c"))
  likelihoods = plain_likelihoods(model, 3, options.beta, tokens)
  blend = model.place(tokens) else panic("the model has these words")
  best = fit(likelihoods, options.alpha, blend.shares[0] * F64(tokens.size))
  for step in 0..=1000 {
    expect fit(likelihoods, options.alpha, F64(step * tokens.size) / 1000.0) <= best + 1e-12
  }
}
