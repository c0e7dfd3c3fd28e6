// The sampler as a textbook gives it, for the tests to compare with. It keeps no counts, and shares
// no code with the real one.

import random
import ../../lda/tally { Token }

// All that the odds depend on, apart from the tokens.
pub data Textbook {
  topic_count: Size,
  word_count: Size,
  alpha: F64,
  beta: F64,
  anchored_words: List<Size>,
}

pub fn Textbook.sweep(self, edit tokens: List<Token>, edit rng: random.Rng) {
  for at in 0..tokens.size {
    if @anchored_words.has(tokens[at].word) { continue }
    token = tokens.remove(at)

    // The token's own topic comes last, so that a random number means what it does to the sampler.
    order = List.filled_by(@topic_count, topic => topic).sorted_by(topic => topic == token.topic)
    odds = order.map(topic => @odds(tokens, token, topic))
    drawn = rng.weighted(odds) else panic("every topic has some odds")
    tokens.insert(at, Token { ..token, topic: order[drawn] })
  }
}

// Every count is made afresh from the other tokens.
fn Textbook.odds(self, others: [Token], token: Token, topic: Int) -> F64 {
  in_topic = others.filter(other => other.topic == topic)
  in_document = in_topic.count(other => other.document == token.document)
  of_word = in_topic.count(other => other.word == token.word)
  (F64(in_document) + @alpha) * (F64(of_word) + @beta)
    / (F64(in_topic.size) + F64(@word_count) * @beta)
}
