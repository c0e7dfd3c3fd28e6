// Places words that a nearly empty topic has, as a user would.

import topics { Model }
import ./helpers/models { goal_and_bread, model_of, placed }
import ./helpers/samples

// Topic 1 has bread twice, rye once, and one of the ten tokens of cup.
fn with_small_topic(goals: Size) -> Model {
  var model = model_of("goal ".repeat(goals) + "| bread", goal_and_bread)
  _ = model.add(samples.documents("goal" + " cup".repeat(9) + " | bread cup rye"))
  expect model.counts() == [goals + 10, 4] and model.counts_of_word("cup") == [9, 1]
  model
}

test "a nearly empty topic doesn't capture a search, but keeps the words that only it has" {
  model = with_small_topic(1000)
  cup = placed(model, "cup")
  expect cup.shares[0] > 0.95
  expect model.search(cup, limit: 2).map(found => found.document) == [0, 2]
  expect placed(model, "rye").shares[1] > 0.99 and placed(model, "bread").shares == [0.0, 1.0]
}

test "a topic is only nearly empty if it has under a tenth of the average" {
  expect placed(with_small_topic(67), "cup").shares[0] > 0.95
  expect placed(with_small_topic(66), "cup").shares[1].to_fixed(2) == "0.92"
}

test "a nearly empty topic doesn't capture the documents that are added" {
  var model = with_small_topic(1000)
  _ = model.add(List.filled(100, ["cup"]))
  expect model.counts_of_word("cup") is some(counts) and counts[0] > 100
}
