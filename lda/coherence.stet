// Measures whether a topic's words belong together, by how often they share a document.

import bitset { BitSet }
import ./chance { Baseline, Scatter }
import ./ranking
import ./tally { Tally }

// A topic is judged by this many of its most distinctive words, as is usual.
const judged_words = 10

// Returns each topic's coherence, from -1 to 1. A topic with fewer than two words has none.
pub fn by_topic(tally: Tally) -> List<F64?> {
  leading =
    List.filled_by(tally.by_topic.size, topic => ranking.distinctive(tally, topic, judged_words))
  index = WordIndex.of(tally, leading.flat_map(words => words))
  List.filled_by(leading.size, topic => mean_association(tally, topic, leading[topic], index))
}

// Each pair of words is weighted by their counts in the topic. Otherwise a few stray tokens would
// outweigh a sound theme that has only a few words.
fn mean_association(tally: Tally, topic: Size, words: [Size], index: WordIndex) -> F64? {
  if words.size < 2 { return none }

  var total = 0.0, total_weight = 0.0
  for at, word in words {
    for other in words[..at] {
      weight = F64(tally.by_word[word][topic]) * F64(tally.by_word[other][topic])
      total += weight * index.association(word, other)
      total_weight += weight
    }
  }

  total / total_weight
}

// The documents that have a word, and where chance would have put it.
data Occurrences { documents: BitSet, scatter: Scatter }

type WordIndex { by_word: Map<Size, Occurrences>, baseline: Baseline }

fn WordIndex.of(tally: Tally, words: [Size]) -> WordIndex {
  var documents_of = Map.of(words, word => (word, BitSet.new()))
  for token in tally.tokens {
    if edit documents_of.get(token.word) is some(documents) { documents.add(token.document) }
  }

  baseline = Baseline.of(tally)
  var by_word = Map<Size, Occurrences>()
  for word, documents in documents_of {
    by_word[word] = Occurrences { documents, scatter: baseline.scatter(documents) }
  }

  WordIndex { by_word, baseline }
}

// The normalized pointwise mutual information of two words, allowing for the documents' lengths.
fn WordIndex.association(self, word: Size, other: Size) -> F64 {
  first = @by_word[word]
  second = @by_word[other]
  meetings = first.documents.count_shared(second.documents)
  if meetings == 0 { return -1.0 }

  // Two words that are in every document meet just by chance, but the formula gives 0 / 0.
  if meetings == @baseline.document_count { return 0.0 }

  information = (F64(meetings) / @baseline.meetings(first.scatter, second.scatter)).ln()

  // Rounding can take this just over 1.
  min(information / (F64(@baseline.document_count) / F64(meetings)).ln(), 1.0)
}
