// Checks the caller's anchors, and looks up their words.

import ./options { Anchor, Rules }
import ./vocabulary { Vocabulary }

// Why an anchor is refused. Ignoring one would leave a topic without the theme that it was meant
// for.
pub type BadAnchor =
  | no_such_topic(Anchor)
  | stop_word(Anchor)
  | not_in_documents(Anchor)
  | second_topic(Anchor)

BadAnchor is Shown {
  fn text(self) -> Text {
    (anchor, reason) = match self {
      :no_such_topic(refused) => (refused, "there's no such topic")
      :stop_word(refused) => (refused, "it's a stop word")
      :not_in_documents(refused) => (refused, "no document has that word")
      :second_topic(refused) => (refused, "it's anchored to another topic too")
    }

    "can't anchor \"{anchor.word}\" to topic {anchor.topic}: {reason}"
  }
}

// Returns the topic that each word of the vocabulary is anchored to, if any.
pub fn by_word(vocabulary: Vocabulary, rules: Rules) -> List<Size?> fails BadAnchor {
  // Anchors are only refused for a reason.
  claim succeeds == can_all_be_kept(vocabulary, rules)
  claim if succeeds { are_looked_up(result, vocabulary, rules.anchors) }

  var topics: List<Size?> = List.filled(vocabulary.words.size, none)
  for at, anchor in rules.anchors {
    // Each topic so far came from an earlier anchor, so a clash with it is a clash with that one.
    invariant every word, topic in topics {
      topic is none or any earlier in rules.anchors[..at] {
        vocabulary.id_of(earlier.word) == word and earlier.topic == topic
      }
    }

    if anchor.topic >= rules.topic_count { fail :no_such_topic(anchor) }
    if rules.dropping.stop_words.has(anchor.word) { fail :stop_word(anchor) }
    word = vocabulary.id_of(anchor.word) else fail :not_in_documents(anchor)
    if topics[word] is some(first) and first != anchor.topic { fail :second_topic(anchor) }
    topics[word] = anchor.topic
  }

  topics
}

pub spec fn can_all_be_kept(vocabulary: Vocabulary, rules: Rules) -> Bool {
  every anchor in rules.anchors {
    anchor.topic < rules.topic_count
      and not rules.dropping.stop_words.has(anchor.word)
      and vocabulary.has(anchor.word)
      and every other in rules.anchors { other.word != anchor.word or other.topic == anchor.topic }
  }
}

// Whether `topics` has each anchor's topic under its word's id, and anchors no other word.
pub spec fn are_looked_up(topics: [Size?], vocabulary: Vocabulary, anchors: [Anchor]) -> Bool {
  topics.size == vocabulary.words.size
    and (every anchor in anchors {
      vocabulary.id_of(anchor.word) is some(word) and topics[word] == anchor.topic
    })
    and every word, topic in topics {
      topic is none or any anchor in anchors { vocabulary.id_of(anchor.word) == word }
    }
}
