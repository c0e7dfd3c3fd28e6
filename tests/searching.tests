// Documents' blends, and the searches that go by them.

import random
import topics { Anchor, Blend, Match, Model, Options }
import ./helpers/models {
  FewTopics, a_and_b, documents_with_tokens, found_documents, generated, is_near, placed,
  three_topics, trained,
}
import ./helpers/samples { Word, spelled }

test "a document's blend is each topic's share of its tokens" {
  model = a_and_b("a b b b | | a")
  expect model.blend(0)?.shares == [0.25, 0.75]
  expect model.blend(1) is none
  expect model.blend(2)?.shares == [1.0, 0.0]
}

test "a document of any length has its exact shares, and is placed with them too" (a: u8, b: u8) {
  line = "a ".repeat(20 * Int(a) + 1) + "b ".repeat(Int(b) + 1)
  model = a_and_b(line)
  share_of_b = (F64(b) + 1.0) / (20.0 * F64(a) + F64(b) + 2.0)
  for blend in [model.blend(0) else panic("it has tokens"), placed(model, line)] {
    expect is_near(blend.shares[0], 1.0 - share_of_b) and is_near(blend.shares[1], share_of_b)
  }
}

test "a search puts the closest first, keeps ties in order and skips empty documents" {
  model = a_and_b("b | a b | | a a | a a a b | a")
  only_a = Blend.of([1.0, 0.0]) else panic("the weights are valid")
  expect found_documents(model.search(only_a)) == [3, 5, 4, 1, 0]
  expect model.search(only_a, limit: 1) == [Match { document: 3, distance: 0.0 }]
  expect model.search(only_a, limit: 0) == []
}

test "documents that are equally far stay in order, whatever else they're about" {
  anchored = List.filled_by(3, topic => Anchor { word: "w{topic}", topic })
  documents = spelled([[0], [0, 1], [0, 0, 1, 2], [1], [1, 1, 2]])
  matches = trained(documents, Options { ..three_topics, anchors: anchored }).similar_to(0)
  expect found_documents(matches) == [1, 2, 3, 4]
  expect matches[2].distance == 1.0 and matches[3].distance == 1.0
}

test "a document isn't listed as similar to itself, and an empty one is similar to none" {
  model = a_and_b("a | a a | | b")
  expect found_documents(model.similar_to(1)) == [0, 3]
  expect found_documents(model.similar_to(0, limit: 1)) == [1]
  expect model.similar_to(2) == []
}

// Hellinger's distance squared, in its other form: 1 less the Bhattacharyya coefficient.
fn plain_squared_distance(first: [Size], second: [Size]) -> F64 {
  var overlap = 0.0
  for topic, count in first { overlap += F64(count * second[topic]).sqrt() }
  1.0 - overlap / F64(first.sum() * second.sum()).sqrt()
}

// Expects the `limit` least distances from a document to the candidates, each with its document.
// Those that are equally far must have just the same distance, and stay in order.
fn expect_closest(model: Model, matches: [Match], from: Size, candidates: [Int], limit: Size) {
  wanted = model.counts_of_document(from)
  squares = Map.of(candidates, document => {
    (document, plain_squared_distance(wanted, model.counts_of_document(document)))
  })

  least = squares.values().sorted_by(square => square)
  expect matches.size == min(limit, candidates.size)
  expect Set.of(found_documents(matches)).size == matches.size
  for at, found in matches {
    expect is_near(squares.get(found.document), found.distance.powi(2))
    expect is_near(least[at], found.distance.powi(2))
    expect (found.distance == 1.0) == (least[at] == 1.0)
    if at > 0 and least[at] - least[at - 1] < 1e-14 {
      earlier = matches[at - 1]
      expect earlier.distance == found.distance and earlier.document < found.document
    }
  }
}

fn expect_plain_searches(model: Model, limit: Size) {
  filled = documents_with_tokens(model)
  for document in filled {
    blend = model.blend(document) else panic("a document with tokens has a blend")
    expect_closest(model, model.search(blend, limit), document, filled, limit)
    others = filled.filter(other => other != document)
    expect_closest(model, model.similar_to(document, limit), document, others, limit)
  }
}

test "a search finds what measuring every document would" (
  words: List<List<Word>>,
  topic_count: FewTopics,
  seed: u8,
  limit: u8,
) {
  expect_plain_searches(generated(words, topic_count, seed), limit)
}

test "a search fills any limit that it can, and the default is ten" {
  documents = samples.themed_documents() + [[]]
  model = Model.new(documents, Options { topic_count: each(3, 40) }, random.new(1))
  expect_plain_searches(model, limit: each(11, 29, 30, 1_000_000))
  blend = model.blend(0) else panic("it has tokens")
  expect model.search(blend).size == 10 and model.similar_to(0).size == 10
}

test "documents with the same blend are found though they share no word" {
  pair = samples.documents("sea0 sea1 sea2 sky0 sky1 sky2 | sea3 sea4 sea5 sky3 sky4 sky5")
  model = trained(samples.themed_documents() + pair)
  expect found_documents(model.similar_to(30, limit: 1)) == [31]
}
