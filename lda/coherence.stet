// Measures whether a topic's words belong together, by how often they share a document.

import bitset { BitSet }
import ./ranking
import ./tally { Tally }

// A topic is judged by this many of its most distinctive words, as is usual.
const judged_words = 10

// Returns each topic's coherence, from -1 to 1. A topic with fewer than two words has none.
pub fn by_topic(tally: Tally) -> List<F64?> {
  leading =
    List.filled_by(tally.by_topic.size, topic => ranking.distinctive(tally, topic, judged_words))
  index = WordIndex.of(tally, leading.flat_map(words => words))
  List.filled_by(leading.size, topic => mean_association(tally, topic, leading[topic], index))
}

// Each pair of words is weighted by their counts in the topic. Otherwise a few stray tokens would
// outweigh a sound theme that has only a few words.
fn mean_association(tally: Tally, topic: Size, words: [Size], index: WordIndex) -> F64? {
  if words.size < 2 { return none }

  var total = 0.0, total_weight = 0.0
  for at, word in words {
    for other in words[..at] {
      weight = F64(tally.by_word[word][topic]) * F64(tally.by_word[other][topic])
      total += weight * index.association(word, other)
      total_weight += weight
    }
  }

  total / total_weight
}

// Which documents have each of some words. `document_count` leaves out the empty ones, since those
// would make any two words seem to meet more often than by chance.
type WordIndex { documents_of: Map<Size, BitSet>, document_count: Size }

fn WordIndex.of(tally: Tally, words: [Size]) -> WordIndex {
  var documents_of = Map.of(words, word => (word, BitSet.new()))
  for token in tally.tokens {
    if edit documents_of.get(token.word) is some(documents) { documents.add(token.document) }
  }

  WordIndex { documents_of, document_count: tally.by_document.count(counts => counts.sum() > 0) }
}

// The normalized pointwise mutual information of two words. It's -1 if they never share a document,
// 0 if they do as often as by chance, and 1 if they're never apart.
fn WordIndex.association(self, word: Size, other: Size) -> F64 {
  first = @documents_of[word]
  second = @documents_of[other]
  both = first.count_shared(second)
  if both == 0 { return -1.0 }

  // Two words that are in every document meet just as chance would have it. The formula gives 0
  // / 0.
  if both == @document_count { return 0.0 }

  (@surprise(first.count()) + @surprise(second.count())) / @surprise(both) - 1.0
}

// The information in something that's true of `count` of the documents.
fn WordIndex.surprise(self, count: Size) -> F64 { (F64(@document_count) / F64(count)).ln() }
