// Gives each kept token its first topic.

import random
import ./options { TopicCount }
import ./tally { Tally, Token }
import ./vocabulary { Vocabulary }

// `anchors` has the topic that each word is anchored to, if any.
pub fn first_tally(
  documents: [List<Text>],
  vocabulary: Vocabulary,
  anchors: [Size?],
  topic_count: TopicCount,
  edit rng: random.Rng,
) -> Tally {
  claim result.by_topic.size == topic_count and result.by_document.size == documents.size
  claim result.anchors == anchors
  claim result.tokens.size == documents.sum(tokens => tokens.count(word => vocabulary.has(word)))

  // Each document has a token for each of its kept words, and no other.
  claim every document, tokens in documents {
    result.words_in(document) == tokens.filter_map(word => vocabulary.id_of(word))
  }

  pulls = anchor_pulls(documents, vocabulary, anchors)
  var tally = Tally.new(topic_count, documents.size, anchors)
  for document, tokens in documents {
    invariant every token in tally.tokens { token.document < document }
    invariant every earlier in 0..document {
      tally.words_in(earlier) == documents[earlier].filter_map(word => vocabulary.id_of(word))
    }

    words = vocabulary.ids_of(tokens)
    nearby = words.filter_map(word => pulls[word])
    for at, word in words {
      invariant every token in tally.tokens { token.document <= document }
      invariant every earlier in 0..document {
        tally.words_in(earlier) == documents[earlier].filter_map(each => vocabulary.id_of(each))
      }

      invariant tally.words_in(document) == words[..at]

      topic = anchors[word] else first_topic(nearby, topic_count, edit rng)
      tally.add(Token { document, word, topic })
    }
  }

  tally
}

// An anchor's topic, and the chance that a token of the same document follows it there at the
// start. If tokens all started at random, a theme would often settle in another topic and strand
// its anchor.
data Pull { topic: Size, chance: F64 }

// Returns each anchored word's pull. The more documents a word is in, the less it says about any of
// them, and the weaker that is. A word that's everywhere would otherwise start all the themes in
// one topic.
fn anchor_pulls(documents: [List<Text>], vocabulary: Vocabulary, anchors: [Size?]) -> List<Pull?> {
  var frequencies = List.filled(anchors.size, 0)
  for tokens in documents {
    anchored = vocabulary.ids_of(tokens).filter(word => anchors[word] is not none)
    for word in Set.of(anchored) { frequencies[word] += 1 }
  }

  List.filled_by(anchors.size, word => anchors[word].map(topic => {
    Pull { topic, chance: 1.0 - F64(frequencies[word]) / F64(documents.size) }
  }))
}

fn first_topic(nearby: [Pull], topic_count: TopicCount, edit rng: random.Rng) -> Size {
  if rng.choice(nearby) is some(pull) and rng.chance(pull.chance) { return pull.topic }
  rng.below(topic_count)
}
