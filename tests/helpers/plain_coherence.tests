// Works out a topic's coherence again from the documents themselves, for the tests to compare with.
// It shares no code with the real one.

import topics { TopicWord }

fn plain_chance(first: F64, second: F64) -> F64 { 1.0 - (-first * second).exp() }

// Finds the weight that's expected to pair with `count` of the others, by bisection.
fn plain_weight(count: Int, others: [F64]) -> F64 {
  var low = 1e-12, high = 1e12
  for _ in 0..48 {
    middle = (low * high).sqrt()
    if others.sum(other => plain_chance(middle, other)) < F64(count) {
      low = middle
    } else {
      high = middle
    }
  }

  low
}

// The different words of each document that isn't empty, and a weight for each of those documents.
pub type PlainFit { documents: List<Set<Text>>, weights: List<F64> }

// Fits every word and document by itself, with no groups.
pub fn PlainFit.of(all_documents: [List<Text>], rounds: Size) -> PlainFit {
  documents = all_documents.filter(tokens => tokens.size > 0).map(tokens => Set.of(tokens))
  words = Set.of(all_documents.flat_map(tokens => tokens)).keys()
  var fitted = PlainFit { weights: documents.map(document => F64(document.size)), documents }
  for _ in 0..rounds {
    word_weights = words.map(word => fitted.weight_of(word))
    fitted.weights = documents.map(document => plain_weight(document.size, word_weights))
  }

  fitted
}

fn PlainFit.weight_of(self, word: Str) -> F64 {
  plain_weight(@documents.count(document => document.has(word)), @weights)
}

// Normalized pointwise mutual information: log(P(both) / P(both by chance)) / -log(P(both)). Chance
// takes each word in turn, and scatters it over the documents that the other is in.
fn PlainFit.score(self, first: Str, second: Str) -> F64 {
  size = F64(@documents.size)
  both = F64(@documents.count(document => document.has(first) and document.has(second))) / size
  if both == 0.0 { return -1.0 }
  (a, b) = (@weight_of(first), @weight_of(second))
  var by_chance = 0.0
  for at, document in @documents {
    if document.has(first) { by_chance += plain_chance(b, @weights[at]) / size / 2.0 }
    if document.has(second) { by_chance += plain_chance(a, @weights[at]) / size / 2.0 }
  }

  // It's never more than the textbook's score, which ignores lengths.
  min((both / by_chance).ln() / -both.ln(), textbook_score(@documents, first, second))
}

// The same, where P(both by chance) is P(first) * P(second).
pub fn textbook_score(documents: [Set<Text>], first: Str, second: Str) -> F64 {
  size = F64(documents.size)
  both = F64(documents.count(document => document.has(first) and document.has(second))) / size
  if both == 0.0 { return -1.0 }
  a = F64(documents.count(document => document.has(first))) / size
  b = F64(documents.count(document => document.has(second))) / size
  (both / (a * b)).ln() / -both.ln()
}

pub fn mean_score(words: [TopicWord], score: fn(Str, Str) -> F64) -> F64 {
  var total = 0.0, total_weight = 0.0
  for first in words {
    for second in words {
      if first.word >= second.word { continue }
      total += F64(first.count * second.count) * score(first.word, second.word)
      total_weight += F64(first.count * second.count)
    }
  }

  total / total_weight
}

pub fn PlainFit.coherence(self, words: [TopicWord]) -> F64 {
  mean_score(words, (first, second) => @score(first, second))
}
