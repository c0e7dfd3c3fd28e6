// Gives a first topic to each token that an addition brings in, by what the model has learned.

import random
import ./placing
import ./sampler { Priors }
import ./tally { Tally }

// Returns a topic for each of a document's words. `settled` has those that are already decided,
// because the token was in the model before or its word is anchored.
pub fn first_topics(
  learned: Tally,
  priors: Priors,
  words: [Size],
  settled: [Size?],
  edit rng: random.Rng,
) -> List<Size> {
  proved require settled.size == words.size
  claim result.size == words.size
  claim every at, topic in result { at < settled.size and (settled[at] else topic) == topic }

  // Most earlier documents have nothing to draw, and so skip counting their words.
  if not settled.has(none) { return settled.filter_map(topic => topic) }

  counts = known_counts(learned, priors, words, settled)
  has_clues = is_a_quarter_known(learned, words)
  var topics = List<Size>()
  for at, word in words {
    topic = if settled[at] is some(decided) {
      decided
    } else if is_known(learned, word) {
      draw(odds_as_placed(learned, priors, word, counts), edit rng)
    } else if has_clues {
      // A new word follows the known ones. The sampler's odds would send it to the emptiest topics.
      draw(counts, edit rng)
    } else {
      // With too little to go by, a new word starts at random.
      rng.below(learned.by_topic.size)
    }

    topics.push(topic)
  }

  topics
}

fn is_known(learned: Tally, word: Size) -> Bool {
  learned.anchors[word] is not none or learned.by_word[word].any(count => count > 0)
}

// Whether at least a quarter of a document's different words are known. Fewer may say nothing of
// its theme, as when every document ends in "page".
fn is_a_quarter_known(learned: Tally, words: [Size]) -> Bool {
  different = Set.of(words)
  4 * different.count(word => is_known(learned, word)) >= different.size
}

// How many tokens of a document's known words each topic has.
fn known_counts(learned: Tally, priors: Priors, words: [Size], settled: [Size?]) -> List<F64> {
  if has_known_word_to_draw(learned, words, settled) {
    // The document is placed first, so that it doesn't matter where its known words stand.
    placing.counts_of(learned, priors, words.filter(word => is_known(learned, word)))
  } else {
    settled_counts(settled, learned.by_topic.size)
  }
}

// Only a new document can have one. In an earlier document, the known words are all settled.
fn has_known_word_to_draw(learned: Tally, words: [Size], settled: [Size?]) -> Bool {
  for at, word in words {
    if settled[at] is none and is_known(learned, word) { return true }
  }

  false
}

fn settled_counts(settled: [Size?], topic_count: Size) -> List<F64> {
  var counts = List.filled(topic_count, 0.0)
  for decided in settled {
    if decided is some(topic) { counts[topic] += 1.0 }
  }

  counts
}

// The odds by which placing would share a known word out among the topics.
fn odds_as_placed(learned: Tally, priors: Priors, word: Size, counts: [F64]) -> List<F64> {
  var odds = placing.likelihoods_of(learned, priors, word)
  for topic, count in counts { odds[topic] *= count + priors.alpha }
  odds
}

fn draw(odds: [F64], edit rng: random.Rng) -> Size {
  rng.weighted(odds) else panic("a known word gives some topic odds")
}
