// The limit on a new model's topics. A saved run that has more is in earlier_releases.tests.

import random
import topics { Model, Options, TopicCount }
import ./helpers/samples

test "a topic count is from 1 to 10,000" {
  for count in [1, 10_000] { expect TopicCount.of(count) == count }
  for count in [0, 10_001, 1_000_000_000_000] { expect TopicCount.of(count) is none }
}

test "a model of 10,000 topics can be made, trained, saved and restored" {
  options = Options { topic_count: 10_000 }
  var model = Model.new(samples.documents("a b | c"), options, random.new(each(1..=5)))
  model.train(5)
  restored = Model.restore(model.save())
  expect restored.counts().size == 10_000 and restored.counts().sum() == 3
  expect restored.save() == model.save()
}
