// These tests go through a Model, and work out each score again from the documents themselves.

import random
import /topics { Model, Options, Topic, TopicWord }

fn plain_chance(first: F64, second: F64) -> F64 { 1.0 - (-first * second).exp() }

// Finds the weight that's expected to pair with `count` of the others, by bisection.
fn plain_weight(count: Int, others: [F64]) -> F64 {
  var low = 1e-12, high = 1e12
  for _ in 0..48 {
    middle = (low * high).sqrt()
    if others.sum(other => plain_chance(middle, other)) < F64(count) {
      low = middle
    } else {
      high = middle
    }
  }

  low
}

// The different words of each document that isn't empty, and a weight for each of those documents.
data Collection { documents: List<Set<Text>>, weights: List<F64> }

// Fits every word and document by itself, with no groups.
fn Collection.of(all_documents: [List<Text>], rounds: Size) -> Collection {
  documents = all_documents.filter(tokens => tokens.size > 0).map(tokens => Set.of(tokens))
  words = Set.of(all_documents.flat_map(tokens => tokens)).keys()
  var collection = Collection { weights: documents.map(document => F64(document.size)), documents }
  for _ in 0..rounds {
    word_weights = words.map(word => collection.weight_of(word))
    collection.weights = documents.map(document => plain_weight(document.size, word_weights))
  }

  collection
}

fn Collection.weight_of(self, word: Str) -> F64 {
  plain_weight(@documents.count(document => document.has(word)), @weights)
}

// Normalized pointwise mutual information: log(P(both) / P(both by chance)) / -log(P(both)). Chance
// takes each word in turn, and scatters it over the documents that the other is in.
fn Collection.score(self, first: Str, second: Str) -> F64 {
  size = F64(@documents.size)
  both = F64(@documents.count(document => document.has(first) and document.has(second))) / size
  if both == 0.0 { return -1.0 }
  (a, b) = (@weight_of(first), @weight_of(second))
  var by_chance = 0.0
  for at, document in @documents {
    if document.has(first) { by_chance += plain_chance(b, @weights[at]) / size / 2.0 }
    if document.has(second) { by_chance += plain_chance(a, @weights[at]) / size / 2.0 }
  }

  // It's never more than the textbook's score, which ignores lengths.
  min((both / by_chance).ln() / -both.ln(), textbook_score(@documents, first, second))
}

// The same, where P(both by chance) is P(first) * P(second).
fn textbook_score(documents: [Set<Text>], first: Str, second: Str) -> F64 {
  size = F64(documents.size)
  both = F64(documents.count(document => document.has(first) and document.has(second))) / size
  if both == 0.0 { return -1.0 }
  a = F64(documents.count(document => document.has(first))) / size
  b = F64(documents.count(document => document.has(second))) / size
  (both / (a * b)).ln() / -both.ln()
}

fn mean_score(words: [TopicWord], score: fn(Str, Str) -> F64) -> F64 {
  var total = 0.0, total_weight = 0.0
  for first in words {
    for second in words {
      if first.word >= second.word { continue }
      total += F64(first.count * second.count) * score(first.word, second.word)
      total_weight += F64(first.count * second.count)
    }
  }

  total / total_weight
}

fn Collection.coherence(self, words: [TopicWord]) -> F64 {
  mean_score(words, (first, second) => @score(first, second))
}

// Makes documents of very different lengths, some of them empty, from 40 words of very different
// frequencies. No word is in all of them and none has every word, so finite weights can fit.
fn uneven_documents(edit rng: random.Rng) -> List<List<Text>> {
  List.filled_by(30, document => {
    List.filled_by([0, 2, 3, 5, 12, 50][document % 6], _ => "w{rng.below(1 + rng.below(40))}")
  })
}

fn topics_of(documents: [List<Text>], take rng: random.Rng) -> List<Topic> {
  var model = Model.new(documents, Options { topic_count: 3 }, rng)
  model.train(5)

  // Each topic has an eleventh word, which mustn't count.
  expect model.topics(word_limit: 11).all(topic => topic.words.size == 11)
  model.topics(word_limit: 10)
}

test "coherence is the plain version's score of a topic's ten leading words" {
  var rng = random.new(each(0..4))
  documents = uneven_documents(edit rng)
  collection = Collection.of(documents, rounds: 5)
  for topic in topics_of(documents, rng) {
    expect topic.coherence is some(score)
      and (score - collection.coherence(topic.words)).abs() < 1e-9
  }
}

test "fitting the baseline for far longer would barely move a score" {
  var rng = random.new(each(0..2))
  documents = uneven_documents(edit rng)
  collection = Collection.of(documents, rounds: 30)
  for topic in topics_of(documents, rng) {
    expect topic.coherence is some(score)
      and (score - collection.coherence(topic.words)).abs() < 1e-4
  }
}

test "where documents have equally many different words, the score is the textbook's" {
  var rng = random.new(each(0..4))
  var words = List.filled_by(60, word => "w{word}")
  documents = List.filled_by(30, document => {
    rng.shuffle(edit words[..if document % 2 == 0 { 20 } else { 60 }])
    words[..12] + List.filled(document % 7, words[0])
  })

  sets = documents.map(tokens => Set.of(tokens))
  for topic in topics_of(documents, rng) {
    expected = mean_score(topic.words, (first, second) => textbook_score(sets, first, second))
    expect topic.coherence is some(score) and (score - expected).abs() < 1e-9
  }
}
