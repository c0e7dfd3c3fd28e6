// Gives each kept token its first topic.

import random
import ./options { TopicCount }
import ./tally { Tally, Token }
import ./vocabulary { Vocabulary }

pub fn first_tally(
  documents: [List<Text>],
  vocabulary: Vocabulary,
  topic_count: TopicCount,
  edit rng: random.Rng,
) -> Tally {
  claim result.by_topic.size == topic_count and result.by_document.size == documents.size
  claim result.by_word.size == vocabulary.words.size
  claim result.tokens.size == documents.sum(tokens => tokens.count(word => vocabulary.has(word)))

  var tally = Tally.new(topic_count, documents.size, List.filled(vocabulary.words.size, none))
  for document, tokens in documents {
    for word in vocabulary.ids_of(tokens) {
      tally.add(Token { document, word, topic: rng.below(topic_count) })
    }
  }

  tally
}
