// Collapsed Gibbs sampling (Griffiths and Steyvers, 2004). A token's odds of going to a topic are
//
//     (document's tokens in topic + alpha) * (word's tokens in topic + beta)
//       / (all tokens in topic + beta * number of words)
//
// where no count includes the token itself.

import math
import random
import ./options { Prior }
import ./tally { Tally, Token }

pub data Priors { alpha: Prior, beta: Prior }

// A generator whose state is all zeros would only ever give zeros. No seed gives that state, but
// the type doesn't say so.
pub spec fn is_working(rng: random.Rng) -> Bool { rng.stand_in() != (0, 0, 0, 0) }

// Draws a new topic for each token that isn't anchored, using one random number for each. Nothing
// but the tally and the generator outlives a sweep, so a run can pause between any two.
pub simd fn sweep(edit tally: Tally, priors: Priors, edit rng: random.Rng) {
  claim tally.has_same_corpus(old tally)
  claim if is_working(old rng) { is_working(rng) }

  // The current document's leaning to each topic. A move changes only two of them.
  var leanings = List.filled(tally.by_topic.size, 0.0)
  for at in 0..tally.tokens.size {
    token = tally.tokens[at]
    if at == 0 or token.document != tally.tokens[at - 1].document {
      for topic in 0..leanings.size {
        leanings[topic] = leaning(tally, priors, token.document, topic)
      }
    }

    if tally.anchors[token.word] is not none { continue }
    topic = draw_topic(tally, priors, token, edit leanings, next_fraction(edit rng))
    if topic == token.topic { continue }
    tally.reassign(at, topic)
    leanings[token.topic] = leaning(tally, priors, token.document, token.topic)
    leanings[topic] = leaning(tally, priors, token.document, topic)
  }
}

inline fn next_fraction(edit rng: random.Rng) -> F64 {
  claim if is_working(old rng) { is_working(rng) }

  rng.float()
}

// The factor of a topic's odds that's the same for all of a document's words. `left_out` is how
// many of the document's tokens in that topic aren't to be counted.
inline fn leaning(
  tally: Tally,
  priors: Priors,
  document: Size,
  topic: Size,
  left_out: Size = 0,
) -> F64 {
  (F64(tally.by_document[document][topic] - left_out) + priors.alpha)
    / (F64(tally.by_topic[topic] - left_out) + priors.beta * F64(tally.by_word.size))
}

// Lays the other topics' odds end to end, followed by those of the token's own, and returns the
// topic that's `fraction` of the way along. It leaves `leanings` as it found them.
inline fn draw_topic(
  tally: Tally,
  priors: Priors,
  token: Token,
  edit leanings: [F64],
  fraction: F64,
) -> Size {
  counts = tally.by_word[token.word]
  odds_of_staying = leaning(tally, priors, token.document, token.topic, left_out: 1)
    * (F64(counts[token.topic] - 1) + priors.beta)

  // A zero leaves the token's own topic out with no branch, so that this sum runs in vectors.
  own_leaning = replace(edit leanings[token.topic], 0.0)
  odds_of_moving =
    math.sum_of_pairs(leanings, counts, (factor, count) => factor * (F64(count) + priors.beta))

  // Most tokens stay, and skip this search. A token also stays if rounding carries it past the end.
  var drawn = token.topic, rest = fraction * (odds_of_moving + odds_of_staying)
  if rest < odds_of_moving {
    for topic, count in counts {
      rest -= leanings[topic] * (F64(count) + priors.beta)
      if rest < 0.0 {
        drawn = topic
        break
      }
    }
  }

  leanings[token.topic] = own_leaning
  drawn
}
