// Finds the blend of a new document, with the topics held as they are.
//
// It shares each token among the topics instead of drawing one (expectation-maximization), so it
// needs no random numbers, and a short query gets the same answer each time.

import math
import ./blend { Blend }
import ./sampler { Priors }
import ./tally { Tally }

// It stops once a round moves less than this share of the tokens, or after this many rounds. Each
// round improves the fit, and only topics that the words can hardly tell apart are slow to settle.
const settled_share = 1e-9
const max_rounds = 1000

// A topic is nearly empty if the average topic has over this many times its tokens.
const nearly_empty_ratio = 10

// One word of the document: its number of tokens, and how likely each topic is to produce it.
data Evidence { count: F64, likelihoods: List<F64> }

// Returns none if there are no words.
pub fn blend_of(tally: Tally, priors: Priors, take words: List<Size>) -> Blend? {
  if words.is_empty() { return none }
  Blend.of(counts_of(tally, priors, words)) else panic("the counts add up to the number of words")
}

// Returns how many of the words' tokens each topic gets.
pub fn counts_of(tally: Tally, priors: Priors, take words: List<Size>) -> List<F64> {
  words.sort()
  evidence = words.chunks_by(word => word).map(run => Evidence {
    count: F64(run.size),
    likelihoods: likelihoods_of(tally, priors, run[0]),
  })

  var counts = List.filled(tally.by_topic.size, 0.0)
  for _ in 0..max_rounds {
    next = shared_out(evidence, counts.map(count => count + priors.alpha))
    moved = math.sum_of_pairs(counts, next, (before, after) => (after - before).abs())
    counts = next
    if moved < settled_share * F64(words.size) { break }
  }

  counts
}

// How likely each topic is to produce a word.
pub fn likelihoods_of(tally: Tally, priors: Priors, word: Size) -> List<F64> {
  if tally.anchors[word] is some(anchor) {
    return List.filled_by(tally.by_topic.size, topic => if topic == anchor { 1.0 } else { 0.0 })
  }

  total_prior = priors.beta * F64(tally.by_word.size)

  // The prior adds as much to each topic as it does to the largest. Going by a topic's own size
  // would make an empty one likelier to produce a rare word than the topic that has that word.
  largest = tally.by_topic.max() else panic("a model has a topic")
  from_prior = priors.beta / (F64(largest) + total_prior)

  // A nearly empty topic counts as the largest, since one stray token would be a large share of it.
  limit = nearly_empty_limit(tally)
  List.filled_by(tally.by_topic.size, topic => {
    size = if tally.by_topic[topic] < limit { largest } else { tally.by_topic[topic] }
    F64(tally.by_word[word][topic]) / (F64(size) + total_prior) + from_prior
  })
}

// A topic with fewer tokens than this is nearly empty. It's rounded up because sizes are whole: if
// the exact limit is 4.05, a topic of 4 is under it, and has to be under this one too.
fn nearly_empty_limit(tally: Tally) -> Size {
  tally.tokens.size.ceil_div(nearly_empty_ratio * tally.by_topic.size)
}

// Returns how many of the tokens each topic would expect, given the document's leaning to each.
fn shared_out(evidence: [Evidence], leanings: [F64]) -> List<F64> {
  var counts = List.filled(leanings.size, 0.0)
  for word in evidence {
    scale = word.count / math.dot(leanings, word.likelihoods)
    for topic, likelihood in word.likelihoods {
      counts[topic] += scale * leanings[topic] * likelihood
    }
  }

  counts
}
