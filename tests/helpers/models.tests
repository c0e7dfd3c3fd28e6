// Makes models for the tests, and reads their answers.

import random
import topics { Anchor, Blend, Match, Model, Options, TopicCount }
import ./samples { Word, spelled }

pub type FewTopics = Size where 1 <= it <= 5

pub const two_topics = Options { topic_count: 2 }
pub const three_topics = Options { topic_count: 3 }

pub const goal_and_bread = Options {
  topic_count: 2,
  anchors: [Anchor { word: "goal", topic: 0 }, Anchor { word: "bread", topic: 1 }],
}

pub fn anchor(word: Str, topic: Size) -> Anchor { Anchor { word, topic } }

// A test that calls this runs with several seeds.
pub fn model_of(text: Str, options: Options) -> Model {
  Model.new(samples.documents(text), options, random.new(each(1..=5)))
}

pub fn trained(documents: [List<Text>], options: Options = three_topics, seed: Int = 1) -> Model {
  var model = Model.new(documents, options, random.new(seed))
  model.train(100)
  model
}

// Makes a model of generated documents. If any has w1, that's anchored to the last topic.
pub fn generated(words: [List<Word>], topic_count: TopicCount, seed: u8) -> Model {
  var options = Options { topic_count, alpha: 0.4, beta: 0.2 }
  if words.any(document => document.has(1)) {
    options.anchors.push(Anchor { word: "w1", topic: topic_count - 1 })
  }

  Model.new(spelled(words), options, random.new(seed))
}

// Anchors a to topic 0 and b to topic 1, so that blends of those two words are known exactly.
pub fn a_and_b(text: Str) -> Model {
  anchored = [Anchor { word: "a", topic: 0 }, Anchor { word: "b", topic: 1 }]
  trained(samples.documents(text), Options { topic_count: 2, anchors: anchored })
}

pub fn main_topic(model: Model, document: Size) -> Size {
  model.counts_of_document(document).find_max_by(count => count) else panic("there are topics")
}

pub fn document_counts(model: Model) -> List<List<Size>> {
  List.filled_by(model.document_count(), document => copy model.counts_of_document(document))
}

pub fn documents_with_tokens(model: Model) -> List<Int> {
  List
    .filled_by(model.document_count(), document => document)
    .filter(document => model.counts_of_document(document).sum() > 0)
}

pub fn placed(model: Model, line: Str) -> Blend {
  model.place(samples.tokens(line)) else panic("the model has one of the words")
}

pub fn is_near(actual: F64?, expected: F64) -> Bool {
  actual is some(number) and (number - expected).abs() < 1e-9
}

pub fn found_documents(matches: [Match]) -> List<Size> { matches.map(found => found.document) }
