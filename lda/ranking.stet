// Finds the words that set each topic apart.

import ./rounding { rounded }
import ./tally { Tally }

// Returns the ids of up to `limit` of a topic's words, the most distinctive first. A tie goes to
// the word with more tokens in the topic, and then to the one that appeared first.
pub fn distinctive(tally: Tally, topic: Size, limit: Size) -> List<Size> {
  require topic < tally.by_topic.size
  claim every word in result { word < tally.by_word.size and tally.by_word[word][topic] > 0 }

  var candidates = List<Candidate>()
  for word, counts in tally.by_word {
    invariant every found in candidates {
      found.word < word and tally.by_word[found.word][topic] > 0
    }

    if counts[topic] == 0 { continue }
    share_of_topic = F64(counts[topic]) / F64(tally.by_topic[topic])
    share_of_all = F64(counts.sum()) / F64(tally.tokens.size)
    candidates.push(Candidate {
      word,
      count: counts[topic],
      score: distinctiveness(counts[topic], share_of_topic, share_of_all),
    })
  }

  candidates.sort_by(candidate => (-candidate.score, -candidate.count))
  candidates.first_items(limit).map(candidate => candidate.word)
}

data Candidate { word: Size, count: Size, score: F64 }

// A word's term in the Kullback-Leibler divergence of its topic from the whole collection. It's
// small both for a rare word and for one that's just as common in other topics. It's multiplied by
// the topic's size, so that a large topic's scores don't round away.
fn distinctiveness(count: Size, share_of_topic: F64, share_of_all: F64) -> F64 {
  rounded(F64(count) * (share_of_topic / share_of_all).ln())
}
