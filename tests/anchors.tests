// Anchors: which are refused, that they hold, and whether they draw their themes. What a batch's
// anchors do to the tokens that a model already has is in adding.tests.

import random
import topics { Anchor, BadAnchor, Model, Options }
import ./helpers/models { anchor, main_topic, model_of, three_topics, trained, two_topics }
import ./helpers/samples

test "anchored words stay apart, though their documents pull them together" {
  anchored = [Anchor { word: "sea0", topic: 0 }, Anchor { word: "sea1", topic: 2 }]
  documents = samples.themed_documents()
  var model = Model.new(documents, Options { ..three_topics, anchors: anchored }, random.new(1))
  for _ in 0..30 {
    for anchor in anchored {
      var expected = List.filled(3, Size(0))
      expected[anchor.topic] = documents.sum(tokens => tokens.count(word => word == anchor.word))
      expect model.counts_of_word(anchor.word) == expected
    }

    model.train(1)
  }
}

test "a new model's anchor draws its whole theme to its topic" {
  anchored = [Anchor { word: "sea0", topic: 2 }, Anchor { word: "sky0", topic: 0 }]
  options = Options { ..three_topics, anchors: anchored }
  model = trained(samples.themed_documents(), options, seed: each(0..10))
  for document in 0..30 {
    expect main_topic(model, document) == [2, 0, 1][document % 3]
  }
}

// The number of the tokens of the sea's documents that a topic has, out of 200.
fn sea_tokens(model: Model, topic: Size) -> Int {
  List.filled_by(10, at => model.counts_of_document(3 * at)[topic]).sum()
}

test "a late anchor doesn't draw its theme, as it does in a new model, but can hold it where it is" {
  seed = each(1..=5)
  options = Options { topic_count: 3 }
  var model = Model.new(samples.themed_documents(), options, random.new(seed))
  model.train(100)
  home = main_topic(model, 0)
  away = (home + 1) % 3

  for topic in [home, away] {
    var late = copy model
    _ = late.add(anchors: [anchor("sea0", topic)])
    late.train(100)
    expect sea_tokens(late, home) > if topic == home { 195 } else { 160 }
  }

  anchored = Options { ..options, anchors: [anchor("sea0", away)] }
  var fresh = Model.new(samples.themed_documents(), anchored, random.new(seed))
  fresh.train(100)
  expect sea_tokens(fresh, away) > 195
}

test "an anchored word is kept, however rare or common it is" {
  model = trained(samples.documents("all any one | all any two"), Options {
    topic_count: 2,
    anchors: [Anchor { word: "all", topic: 0 }, Anchor { word: "one", topic: 1 }],
    min_documents: 2,
    max_document_share: 0.5,
  })

  expect model.counts() == [2, 1]
  expect model.anchor_of("one") == 1 and model.anchor_of("two") is none
}

fn anchoring(anchored: [Anchor]) -> Model {
  trained(samples.documents("the sea"), Options {
    topic_count: 2,
    anchors: anchored,
    stop_words: ["the"],
  })
}

test "an anchor that can't be kept is refused" {
  sea = Anchor { word: "sea", topic: 1 }
  expect anchoring([sea, sea]).counts() == [0, 1]
  expect anchoring([sea, Anchor { ..sea, topic: 0 }]) fails :second_topic(_)
  expect anchoring([Anchor { ..sea, topic: 2 }]) fails :no_such_topic(_)
  expect anchoring([Anchor { ..sea, word: "the" }]) fails :stop_word(_)
  expect anchoring([Anchor { ..sea, word: "see" }]) fails :not_in_documents(_)
  expect "{BadAnchor.stop_word(sea)}" == `can't anchor "sea" to topic 1: it's a stop word`
}

test "a new model and an addition refuse an anchor in the same words" {
  options = Options { ..two_topics, stop_words: ["the"] }
  var model = model_of("the a", options)
  cases: List<(List<Anchor>, Text)> = [
    ([anchor("the", 2)], `can't anchor "the" to topic 2: there's no such topic`),
    ([anchor("q", 0), anchor("a", 2)], `can't anchor "q" to topic 0: no document has that word`),
    (
      [anchor("a", 0), anchor("a", 1)],
      `can't anchor "a" to topic 1: it's anchored to another topic too`,
    ),
  ]

  for (anchors, message) in cases {
    expect model.add(anchors: anchors) fails BadAnchor(reason) and "{reason}" == message
    expect model_of("the a", Options { ..options, anchors }) fails BadAnchor(reason)
      and "{reason}" == message
  }
}
