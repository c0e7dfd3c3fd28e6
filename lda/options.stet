// What a caller chooses for a run.

pub type TopicCount = Size where it >= 1
pub type Share = F64 where 0.0 <= it <= 1.0

// A Dirichlet prior, which acts as a count that's added to each real one. Within this range, the
// odds of a topic can neither overflow nor round to zero.
pub type Prior = F64 where 1e-50 <= it <= 1e50

// Keeps every token of a word in one topic, which draws the word's theme to that topic.
pub data Anchor { word: Text, topic: Size }

pub data Options {
  topic_count: TopicCount,
  // An anchored word is kept, however rare or common it is.
  anchors: List<Anchor> = [],
  // The smaller this is, the fewer topics each document tends to have.
  alpha: Prior = 0.1,
  // The smaller this is, the fewer words each topic tends to have.
  beta: Prior = 0.01,
  // These words are dropped.
  stop_words: List<Text> = [],
  // A word that's in fewer documents than this is dropped.
  min_documents: Size = 1,
  // A word that's in more than this share of the documents is dropped.
  max_document_share: Share = 1.0,
}
