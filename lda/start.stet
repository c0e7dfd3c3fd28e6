// Gives each kept token its first topic.

import random
import ./options { TopicCount }
import ./tally { Tally, Token }
import ./vocabulary { Vocabulary }

// `anchors` has the topic that each word is anchored to, if any.
pub fn first_tally(
  documents: [List<Text>],
  vocabulary: Vocabulary,
  anchors: [Size?],
  topic_count: TopicCount,
  edit rng: random.Rng,
) -> Tally {
  claim result.by_topic.size == topic_count and result.by_document.size == documents.size
  claim result.anchors == anchors
  claim result.tokens.size == documents.sum(tokens => tokens.count(word => vocabulary.has(word)))

  var tally = Tally.new(topic_count, documents.size, anchors)
  for document, tokens in documents {
    words = vocabulary.ids_of(tokens)
    nearby = words.filter_map(word => anchors[word])
    for word in words {
      topic = anchors[word] else first_topic(nearby, topic_count, edit rng)
      tally.add(Token { document, word, topic })
    }
  }

  tally
}

// Half of a document's free tokens start in the topics of its anchored ones, which are `nearby`. If
// they all started at random, a theme would often settle in another topic, and strand its anchor.
fn first_topic(nearby: [Size], topic_count: TopicCount, edit rng: random.Rng) -> Size {
  if rng.choice(nearby) is some(topic) and rng.chance(0.5) { topic } else { rng.below(topic_count) }
}
