// Restoring bytes that were damaged, or forged with the right checksum.

import crc
import random
import /lda/collection { CollectionForgery, forge }
import /lda/sampler { Priors }
import /lda/snapshot { SavedRun, Snapshot }
import /lda/tally { Token }
import /topics { Model, Options, tally_of }
import ./helpers/models { a_and_b, documents_with_tokens, trained }
import ./helpers/samples

test "bytes that were changed, cut short or added to are refused" {
  saved = a_and_b("a b c | c a").save()
  expect Model.restore(saved + [0]) fails :damaged
  for at in 0..saved.size {
    expect Model.restore(saved[..at]) fails :damaged
    var changed = copy saved
    changed[at] ^= 1
    expect Model.restore(changed) fails :damaged
  }
}

type SnapshotForgery =
  | moved_anchor
  | no_topic
  | no_word
  | no_document
  | repeated_word
  | too_few_anchors
  | anchor_to_no_topic
  | stuck_generator

test "a snapshot that breaks a rule is refused, though its checksum is right" {
  var run = SavedRun.decode(a_and_b("a b c").save(), 100)
  if each(true, false) { run.collection = none }
  edit forged = run.snapshot
  match each(SnapshotForgery.all) {
    :moved_anchor => forged.tokens[0].topic = 1
    :no_topic => forged.tokens[2].topic = 2
    :no_word => forged.tokens[2].word = 3
    :no_document => forged.tokens[2].document = 1
    :repeated_word => forged.words[2] = "a"
    :stuck_generator => forged.rng = (0, 0, 0, 0)
    :too_few_anchors => forged.anchors.truncate(2)
    :anchor_to_no_topic => {
      forged.words.push("d")
      forged.anchors.push(2)
    }
  }

  expect Model.restore(run.encode()) fails :damaged
}

test "a run whose collection doesn't match its tokens is refused, though its checksum is right" {
  options = Options { topic_count: 2, stop_words: ["the"], min_documents: 2 }
  var run = Model.new(samples.documents("a b x | b a |"), options, random.new(1)).saved_run()
  expect Model.restore(run.encode()).save() == run.encode()

  edit collection = run.collection else panic("a new model has a collection")
  forge(edit collection, each(CollectionForgery.all))
  expect Model.restore(run.encode()) fails :damaged
}

test "a model whose bytes claim the most sweeps that there can be still trains" {
  var original = trained(samples.documents("a b c | c a"))
  var run = original.saved_run()
  run.snapshot.sweeps = Size.largest()
  var forged = Model.restore(run.encode())
  original.train(2)
  forged.train(2)
  expect tally_of(forged) == tally_of(original) and forged.sweeps == Size.largest()
}

fn expect_usable(take model: Model) {
  if model.saved_run().collection is not none { _ = model.add([["a", "new"]]) }
  model.train(2)
  expect model.topics().sum(topic => topic.token_count) == model.token_count()
  expect Model.restore(model.save()).save() == model.save()

  filled = documents_with_tokens(model)
  for document in filled {
    expect model.similar_to(document, filled.size).size == filled.size - 1
  }

  found = model.place(["a", "b"]).map(blend => model.search(blend, filled.size).size)
  expect found == if model.has_word("a") or model.has_word("b") { filled.size } else { none }

  for from in 1..model.topic_count() {
    model.merge(from, 0) catch :anchored(_) { continue }
    expect model.counts()[from] == 0
  }
}

type UnderThree = Size where it < 3

// Unlike a real model's, its documents may be mixed together, and a word may have no token.
test "every call works on a model of any tokens, priors and sweeps" (
  tokens: List<(UnderThree, UnderThree, UnderThree)>,
  priors: Priors,
  sweeps: Size,
) {
  forged = Snapshot {
    topic_count: 3,
    document_count: 3,
    words: ["a", "b", "c"],
    anchors: [2, none, none],
    tokens: tokens.map(((document, word, topic)) => Token {
      document,
      word,
      topic: if word == 0 { 2 } else { topic },
    }),
    priors,
    rng: (0, 0, 0, 1),
    sweeps,
  }

  expect_usable(Model.restore(SavedRun { snapshot: forged, collection: none }.encode()))
}

test "a model with a byte changed is either refused, or takes every call" {
  documents = samples.documents("a b c | | c a")
  saved = Model.new(documents, Options { topic_count: 2 }, random.new(1)).save()
  var body = copy saved[4..]  // The checksum comes first.
  at = each(0..body.size)
  for byte in [u8(0), 1, 2, 3, 'a', 0x7f, 0xff] {
    body[at] = byte
    forged = concat([crc.crc32(0, body).le_bytes(), body])
    model = Model.restore(forged, max_counts: 100) catch _ { continue }
    expect_usable(model)
  }
}
