// Tries topic counts around the limit, as a user would.

import random
import topics { Anchor, Model, Options, TopicCount }
import /tests/helpers/samples { from_hex }

test "a topic count is from 1 to 10,000" {
  for count in [1, 10_000] { expect TopicCount.of(count) == count }
  for count in [0, 10_001, 1_000_000_000_000] { expect TopicCount.of(count) is none }
}

test "a model of 10,000 topics can be made, trained, saved and restored" {
  options = Options { topic_count: 10_000 }
  var model = Model.new(samples.documents("a b | c"), options, random.new(each(1..=5)))
  model.train(5)
  restored = Model.restore(model.save())
  expect restored.counts().size == 10_000 and restored.counts().sum() == 3
  expect restored.save() == model.save()
}

// The last release without the limit saved this, for "a b | c" with 10,001 topics.
const over_the_limit = """
  df51dd4488a20d1314af2db838ab7bdeab87da3df6641f3df2f01881f7e6ec1fd44858884590cbdf1f1edd421c398f81
  e41f9c494329233ce2cb63e0e0e0191127a303506b6583f7dd19751b00001954140100196d1602010002822030464be2
  9a9999999999b93fe27b14ae47e17a843f63416141624163858f0575173c40b7473df601624200014102e20000000000
  00f03f6063416141624163
  """

test "a saved run that has more topics still restores, and can be added to and trained" {
  var model = Model.restore(from_hex(over_the_limit))
  expect model.save() == from_hex(over_the_limit)
  expect model.add([["a", "d"]]) == 2
  model.train(1)
  expect model.topic_count() == 10_001 and model.token_count() == 5
}

test "every call works on a saved run that has more topics, even with the last of them" {
  var model = Model.restore(from_hex(over_the_limit))
  expect model.add(anchors: [Anchor { word: "c", topic: 10_001 }]) fails _
  _ = model.add([["c", "d"]], [Anchor { word: "c", topic: 10_000 }])
  for word in ["a", "b"] {
    counts = model.counts_of_word(word) else panic("the word is kept")
    model.merge(counts.find(1) else panic("it has one token"), 10_000)
  }

  model = Model.restore(model.save())
  expect model.topics()[10_000].token_count == 5
  blend = model.place(["c"]) else panic("the model has the word")
  expect model.search(blend).size == 3 and model.similar_to(0).size == 2
}
