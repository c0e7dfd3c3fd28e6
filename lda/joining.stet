// Gives a first topic to each token that an addition brings in, by what the model has learned.

import random
import ./placing
import ./sampler { Priors }
import ./tally { Tally }

// Returns a topic for each of a document's words. `settled` has those that are already decided.
pub fn first_topics(
  learned: Tally,
  priors: Priors,
  words: [Size],
  settled: [Size?],
  edit rng: random.Rng,
) -> List<Size> {
  claim result.size == words.size
  claim every at, topic in result { at < settled.size and (settled[at] else topic) == topic }

  counts = known_counts(learned, priors, words, settled)

  // Most earlier documents have nothing to draw, and so skip counting their words.
  has_clues = settled.has(none) and is_a_quarter_known(learned, words)
  var topics = List<Size>()
  for at, word in words {
    topics.push(settled[at] else draw_topic(learned, priors, word, counts, has_clues, edit rng))
  }

  topics
}

fn is_known(learned: Tally, word: Size) -> Bool {
  learned.anchors[word] is not none or learned.by_word[word].any(count => count > 0)
}

// Whether at least a quarter of a document's different words are known. Fewer may say nothing of
// its theme, as when every document ends in "page".
fn is_a_quarter_known(learned: Tally, words: [Size]) -> Bool {
  different = Set.of(words)
  4 * different.count(word => is_known(learned, word)) >= different.size
}

// How many tokens of a document's known words each topic has. In an earlier document they're all
// settled. A new one is placed first, so that it doesn't matter where its known words stand.
fn known_counts(learned: Tally, priors: Priors, words: [Size], settled: [Size?]) -> List<F64> {
  var counts = List.filled(learned.by_topic.size, 0.0)
  for at, word in words {
    if settled[at] is some(topic) {
      counts[topic] += 1.0
    } else if is_known(learned, word) {
      return placing.counts_of(learned, priors, words.filter(other => is_known(learned, other)))
    }
  }

  counts
}

// A known word is drawn as placing would share it out. A new one follows the known ones if those
// are clues, and otherwise starts at random. The sampler's odds would send it to the emptiest
// topics.
fn draw_topic(
  learned: Tally,
  priors: Priors,
  word: Size,
  counts: [F64],
  has_clues: Bool,
  edit rng: random.Rng,
) -> Size {
  var odds = copy counts
  if is_known(learned, word) {
    for topic, likelihood in placing.likelihoods_of(learned, priors, word) {
      odds[topic] = (counts[topic] + priors.alpha) * likelihood
    }
  } else if not has_clues {
    return rng.below(odds.size)
  }

  rng.weighted(odds) else panic("a known word gives some topic odds")
}
