// What a caller chooses for a run.

pub type TopicCount = Size where it >= 1
pub type Share = F64 where 0.0 <= it <= 1.0

// A Dirichlet prior, which acts as a count that's added to each real one. Within this range, the
// odds of a topic can neither overflow nor round to zero.
pub type Prior = F64 where 1e-50 <= it <= 1e50

// Keeps every token of a word in one topic. In a new model, that usually draws the word's theme
// there. In a trained one it doesn't, so anchor a late word to the topic that already has its
// theme, or else make a new model.
pub data Anchor { word: Text, topic: Size }

pub data Options {
  topic_count: TopicCount,
  // An anchored word is kept, however rare or common it is.
  anchors: List<Anchor> = [],
  // The smaller this is, the fewer topics each document tends to have.
  alpha: Prior = 0.1,
  // The smaller this is, the fewer words each topic tends to have.
  beta: Prior = 0.01,
  // These words are dropped.
  stop_words: List<Text> = [],
  // A word that's in fewer documents than this is dropped.
  min_documents: Size = 1,
  // A word that's in more than this share of the documents is dropped.
  max_document_share: Share = 1.0,
}

// All that a model has been given, with every anchor in the options. It's only for the claims.
pub data Input { documents: List<List<Text>>, options: Options }

// Whether this is `before` followed by a batch.
pub spec fn Input.follows(self, before: Input, documents: [List<Text>], anchors: [Anchor]) -> Bool {
  @documents == before.documents + documents
    and @options.anchors == before.options.anchors + anchors
    and identical(@options, Options { ..before.options, anchors: @options.anchors })
}

pub spec fn Input.has_sound_anchors(self) -> Bool {
  every anchor in @options.anchors {
    anchor.topic < @options.topic_count
      and not @options.stop_words.has(anchor.word)
      and @documents.any(tokens => tokens.has(anchor.word))
      and every other in @options.anchors {
        other.word != anchor.word or other.topic == anchor.topic
      }
  }
}
