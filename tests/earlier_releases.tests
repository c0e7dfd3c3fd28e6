// Runs that earlier releases saved, and answers that they gave, which have to stay the same.

import random
import /lda/snapshot { SavedRun }
import /topics { Anchor, Model, Options, SavedByEarlierRelease }
import ./helpers/models { document_counts }
import ./helpers/samples { from_hex }

// The first release saved these, for "a b c a | | c d b d c |" with b anchored to topic 2 of 3.
const after_300_sweeps = """
  3557d6a688a20d1314af2db838ab7bdeab87da3df6641f11bcb1cc7c8c753b1fb95d3e91ebea6d761fb3a2f69bcfe83c
  261f5e407efa3e5e92eb64e002e0e003a903506b6583f7dd020000020100020200020000010202020302020102000302
  010202192c0104822030464be29a9999999999d93fe29a9999999999c93f644161416241634164
  """

const after_500_sweeps = """
  8b2f1bb988a20d1314af2db838ab7bdeab87da3df6641f789a6825a0d66a591f03c9b4d2fda082fc1f759d8d0bf3352f
  371fdb3917be5001d2ef64e002e0e003a903506b6583f7dd000000020100020200000000020202020302020102020302
  02020219f40104822030464be29a9999999999d93fe29a9999999999c93f644161416241634164
  """

test "a run that the first release saved goes on as it did there, and is saved alike" {
  var model = Model.restore(from_hex(after_300_sweeps))
  expect model.sweeps == 300 and model.document_count() == 4 and model.anchor_of("b") == 2
  expect model.save() == from_hex(after_300_sweeps)
  model.train(200)
  expect model.save() == from_hex(after_500_sweeps)
}

const every_option = Options {
  topic_count: 3,
  anchors: [Anchor { word: "b", topic: 2 }],
  alpha: 0.4,
  beta: 0.2,
  stop_words: ["the"],
  min_documents: 2,
  max_document_share: 0.5,
}

// The last release without additions saved this, for the model in the test below.
const before_additions = """
  3ad93e9f88a20d1314af2db838ab7bdeab87da3df6641f0427fbe4f81e232b1f320707e961eb0cd71f1c2a520cc17a96
  c41f9783b3474ef60e2a63e002e003a803506b6583f7dd02000002010002000001020202010202020201000301020305
  04822030464be29a9999999999d93fe29a9999999999c93f63416141624164
  """

test "a run goes as it did before there were additions, whether it's restored or made anew" {
  documents = samples.documents("the a b c a x | | c d the b d c | a d c")
  var fresh = Model.new(documents, every_option, random.new(1))
  var restored = Model.restore(from_hex(before_additions))
  fresh.train(25)
  restored.train(20)
  expect fresh.saved_run().snapshot == restored.saved_run().snapshot
  expect document_counts(restored) == [[1, 1, 1], [0, 0, 0], [0, 0, 3], [0, 1, 1]]
}

test "a run of sweeps, an addition and a merge gives the answers and bytes that it always has" {
  documents = samples.documents("the a b c a x | | c d the b d c | a d y | e f | e g")
  var model = Model.new(documents, every_option, random.new(1))
  model.train(10)
  expect model.counts() == [1, 4, 8]
  _ = model.add(samples.documents("x a d c | p q r s y c | p q r s | g f a"))
  expect model.counts() == [4, 13, 17]
  model.merge(0, 1)
  model.train(10)
  expect model.counts() == [6, 10, 18]

  scores = model.topics().filter_map(topic => topic.coherence)
  expect scores.map(score => score.to_fixed(6)) == ["-0.360531", "-0.524701", "-0.190782"]
  saved = model.save()
  expect saved.size == 334 and saved.starts_with(from_hex("1f2d577a"))
}

test "a run from a release that had no add refuses every addition, however often it's saved" {
  saved = from_hex(each(after_300_sweeps, before_additions))
  var model = Model.restore(saved)
  for _ in 0..2 {
    expect model.add([["a"]]) fails SavedByEarlierRelease {}
    expect model.add(anchors: [Anchor { word: "a", topic: 0 }]) fails SavedByEarlierRelease {}
    expect model.add() fails SavedByEarlierRelease {}
    expect model.save() == saved
    model = Model.restore(model.save())
  }

  expect "{SavedByEarlierRelease {}}".contains("an earlier release saved it")
}

test "a run from a release that had no add can be merged, and still refuses additions" {
  fresh =
    Model.new(samples.documents("a b | c d"), Options { topic_count: 2 }, random.new(each(1..=5)))
  var model =
    Model.restore(SavedRun { snapshot: fresh.saved_run().snapshot, collection: none }.encode())
  model.merge(0, 1)
  for _ in 0..2 {
    expect model.counts() == [0, 4]
    expect model.add([["a"]]) fails SavedByEarlierRelease {}
    model = Model.restore(model.save())
  }
}

test "a run that the first release saved can be merged, and its anchor holds" {
  var model = Model.restore(from_hex(after_300_sweeps))
  expect model.merge(2, 0) fails :anchored(Anchor { word: "b", topic: 2 })
  expect model.save() == from_hex(after_300_sweeps)
  model.merge(0, 2)
  model.merge(1, 2)
  expect model.counts() == [0, 0, 9]
}

// The last release without a limit on topics saved this, for "a b | c" with 10,001 topics.
const over_the_limit = """
  df51dd4488a20d1314af2db838ab7bdeab87da3df6641f3df2f01881f7e6ec1fd44858884590cbdf1f1edd421c398f81
  e41f9c494329233ce2cb63e0e0e0191127a303506b6583f7dd19751b00001954140100196d1602010002822030464be2
  9a9999999999b93fe27b14ae47e17a843f63416141624163858f0575173c40b7473df601624200014102e20000000000
  00f03f6063416141624163
  """

test "a saved run that has more topics still restores, and can be added to and trained" {
  var model = Model.restore(from_hex(over_the_limit))
  expect model.save() == from_hex(over_the_limit)
  expect model.add([["a", "d"]]) == 2
  model.train(1)
  expect model.topic_count() == 10_001 and model.token_count() == 5
}

test "every call works on a saved run that has more topics, even with the last of them" {
  var model = Model.restore(from_hex(over_the_limit))
  expect model.add(anchors: [Anchor { word: "c", topic: 10_001 }]) fails _
  _ = model.add([["c", "d"]], [Anchor { word: "c", topic: 10_000 }])
  for word in ["a", "b"] {
    counts = model.counts_of_word(word) else panic("the word is kept")
    model.merge(counts.find(1) else panic("it has one token"), 10_000)
  }

  model = Model.restore(model.save())
  expect model.topics()[10_000].token_count == 5
  blend = model.place(["c"]) else panic("the model has the word")
  expect model.search(blend).size == 3 and model.similar_to(0).size == 2
}
