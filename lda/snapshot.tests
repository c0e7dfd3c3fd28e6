// These tests forge bytes that have the right checksum, and use whatever model they give.

import /topics { Model, Options }
import /tests/helpers/models { documents_with_tokens }
import /tests/helpers/samples

fn expect_usable(take model: Model) {
  if model.saved_run().collection is not none { _ = model.add([["a", "new"]]) }
  model.train(2)
  expect model.topics().sum(topic => topic.token_count) == model.token_count()
  expect Model.restore(model.save()).save() == model.save()

  filled = documents_with_tokens(model)
  for document in filled {
    expect model.similar_to(document, filled.size).size == filled.size - 1
  }

  found = model.place(["a", "b"]).map(blend => model.search(blend, filled.size).size)
  expect found == if model.has_word("a") or model.has_word("b") { filled.size } else { none }

  for from in 1..model.topic_count() {
    model.merge(from, 0) catch :anchored(_) { continue }
    expect model.counts()[from] == 0
  }
}

type Id = Size where it < 3

// Unlike a real model's, its documents may be mixed together, and a word may have no token.
test "every call works on a model of any tokens, priors and sweeps" (
  tokens: List<(Id, Id, Id)>,
  priors: Priors,
  sweeps: Size,
) {
  forged = Snapshot {
    topic_count: 3,
    document_count: 3,
    words: ["a", "b", "c"],
    anchors: [2, none, none],
    tokens: tokens.map(((document, word, topic)) => Token {
      document,
      word,
      topic: if word == 0 { 2 } else { topic },
    }),
    priors,
    rng: (0, 0, 0, 1),
    sweeps,
  }

  expect_usable(Model.restore(SavedRun { snapshot: forged, collection: none }.encode()))
}

test "a model with a byte changed is either refused, or takes every call" {
  documents = samples.documents("a b c | | c a")
  saved = Model.new(documents, Options { topic_count: 2 }, random.new(1)).save()
  var body = copy saved[checksum_size..]
  at = each(0..body.size)
  for byte in [u8(0), 1, 2, 3, 'a', 0x7f, 0xff] {
    body[at] = byte
    forged = concat([crc.crc32(0, body).le_bytes(), body])
    model = Model.restore(forged, max_counts: 100) catch _ { continue }
    expect_usable(model)
  }
}
