// What a caller chooses for a run.

// How many topics a new model may have. Each takes memory for every word and every document.
pub type TopicCount = Size where 1 <= it <= 10_000

pub type Share = F64 where 0.0 <= it <= 1.0

// A Dirichlet prior, which acts as a count that's added to each real one. Within this range, the
// odds of a topic can neither overflow nor round to zero.
pub type Prior = F64 where 1e-50 <= it <= 1e50

// Keeps every token of a word in one topic. In a new model, that usually draws the word's theme
// there. In a trained one it doesn't, so anchor a late word to the topic that already has its
// theme, or else make a new model.
pub data Anchor { word: Text, topic: Size }

pub data Options {
  topic_count: TopicCount,
  // An anchored word is kept, however rare or common it is.
  anchors: List<Anchor> = [],
  // The smaller this is, the fewer topics each document tends to have.
  alpha: Prior = 0.1,
  // The smaller this is, the fewer words each topic tends to have.
  beta: Prior = 0.01,
  // These words are dropped.
  stop_words: List<Text> = [],
  // A word that's in fewer documents than this is dropped.
  min_documents: Size = 1,
  // A word that's in more than this share of the documents is dropped.
  max_document_share: Share = 1.0,
}

// The options that drop words. They stay the same for a model's whole life.
pub data Dropping { stop_words: List<Text>, min_documents: Size, max_document_share: Share }

// The options that decide which words and anchors a model keeps. A restored run may have more
// topics than Options allows.
pub data Rules { topic_count: Size, anchors: List<Anchor>, dropping: Dropping }

pub fn Rules.of(options: Options) -> Rules {
  // The claims about what a model keeps go by its rules, so they rest on this.
  claim result.topic_count == options.topic_count
    and result.anchors == options.anchors
    and result.dropping.stop_words == options.stop_words
    and result.dropping.min_documents == options.min_documents
    and identical(result.dropping.max_document_share, options.max_document_share)

  Options { topic_count, anchors, stop_words, min_documents, max_document_share, .. } = options
  Rules {
    topic_count,
    anchors,
    dropping: Dropping { stop_words, min_documents, max_document_share },
  }
}

// Whether a model of these documents can keep every anchor.
pub spec fn Rules.has_sound_anchors(self, documents: [List<Text>]) -> Bool {
  every anchor in @anchors {
    anchor.topic < @topic_count
      and not @dropping.stop_words.has(anchor.word)
      and documents.any(tokens => tokens.has(anchor.word))
      and every other in @anchors { other.word != anchor.word or other.topic == anchor.topic }
  }
}

// All that a model has been given, with every anchor in the rules. It's only for the claims.
pub data Input { documents: List<List<Text>>, rules: Rules }

// Whether this is `before` followed by a batch.
pub spec fn Input.follows(self, before: Input, documents: [List<Text>], anchors: [Anchor]) -> Bool {
  @documents == before.documents + documents
    and @rules.anchors == before.rules.anchors + anchors
    and identical(@rules, Rules { ..before.rules, anchors: @rules.anchors })
}
