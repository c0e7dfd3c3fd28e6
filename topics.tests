import /tests/helpers/models { FewTopics, a_and_b, generated, three_topics, trained }
import /tests/helpers/samples { Word, from_hex }

pub fn tally_of(model: Model) -> Tally { model.tally }
pub fn generator_of(model: Model) -> random.Rng { model.rng }

test "a run that's saved and restored ends as one that wasn't" (
  words: List<List<Word>>,
  topic_count: FewTopics,
  seed: u8,
) {
  var whole = generated(words, topic_count, seed), paused = generated(words, topic_count, seed)
  before = each(0..=4)
  whole.train(4)
  paused.train(before)
  var resumed = Model.restore(paused.save())
  resumed.train(4 - before)
  expect resumed.save() == whole.save() and resumed.topics() == whole.topics()
  expect resumed.tally == whole.tally and resumed.priors == whole.priors and resumed.sweeps == 4
}

// The proofs are about the source. This also tries the built code, with enough topics for vectors.
test "a long run of many topics ends alike, though it's restored every few sweeps" {
  anchored = [Anchor { word: "sea0", topic: 1 }]
  options = Options { topic_count: each(2, 33, 300), anchors: anchored, stop_words: ["sky0"] }
  documents = samples.themed_documents()[..6] + [[], samples.tokens("sky0")]
  var whole = Model.new(documents, options, random.new(1))
  var paused = copy whole
  for sweeps in 0..25 {
    paused.train(sweeps)
    paused = Model.restore(paused.save())
  }

  whole.train(300)
  expect paused.tally == whole.tally and paused.save() == whole.save()
}

// The first release saved these, for "a b c a | | c d b d c |" with b anchored to topic 2 of 3.
const after_300_sweeps = """
  3557d6a688a20d1314af2db838ab7bdeab87da3df6641f11bcb1cc7c8c753b1fb95d3e91ebea6d761fb3a2f69bcfe83c
  261f5e407efa3e5e92eb64e002e0e003a903506b6583f7dd020000020100020200020000010202020302020102000302
  010202192c0104822030464be29a9999999999d93fe29a9999999999c93f644161416241634164
  """

const after_500_sweeps = """
  8b2f1bb988a20d1314af2db838ab7bdeab87da3df6641f789a6825a0d66a591f03c9b4d2fda082fc1f759d8d0bf3352f
  371fdb3917be5001d2ef64e002e0e003a903506b6583f7dd000000020100020200000000020202020302020102020302
  02020219f40104822030464be29a9999999999d93fe29a9999999999c93f644161416241634164
  """

test "a run that the first release saved goes on as it did there, and is saved alike" {
  var model = Model.restore(from_hex(after_300_sweeps))
  expect model.sweeps == 300 and model.document_count() == 4 and model.anchor_of("b") == 2
  expect model.save() == from_hex(after_300_sweeps)
  model.train(200)
  expect model.save() == from_hex(after_500_sweeps)
}

// The last release without additions saved this, for the model in the test below.
const before_additions = """
  3ad93e9f88a20d1314af2db838ab7bdeab87da3df6641f0427fbe4f81e232b1f320707e961eb0cd71f1c2a520cc17a96
  c41f9783b3474ef60e2a63e002e003a803506b6583f7dd02000002010002000001020202010202020201000301020305
  04822030464be29a9999999999d93fe29a9999999999c93f63416141624164
  """

test "a run goes as it did before there were additions, whether it's restored or made anew" {
  options = Options {
    topic_count: 3,
    anchors: [Anchor { word: "b", topic: 2 }],
    alpha: 0.4,
    beta: 0.2,
    stop_words: ["the"],
    min_documents: 2,
    max_document_share: 0.5,
  }

  documents = samples.documents("the a b c a x | | c d the b d c | a d c")
  var fresh = Model.new(documents, options, random.new(1))
  var restored = Model.restore(from_hex(before_additions))
  fresh.train(25)
  restored.train(20)
  expect fresh.snapshot() == restored.snapshot()
  expect List.filled_by(4, document => copy restored.counts_of_document(document))
    == [[1, 1, 1], [0, 0, 0], [0, 0, 3], [0, 1, 1]]
}

test "a run that an earlier release saved refuses every addition, however often it's saved" {
  saved = from_hex(each(after_300_sweeps, before_additions))
  var model = Model.restore(saved)
  for _ in 0..2 {
    expect model.add([["a"]]) fails SavedByEarlierRelease {}
    expect model.add(anchors: [Anchor { word: "a", topic: 0 }]) fails SavedByEarlierRelease {}
    expect model.add() fails SavedByEarlierRelease {}
    expect model.save() == saved
    model = Model.restore(model.save())
  }

  expect "{SavedByEarlierRelease {}}".contains("an earlier release saved it")
}

test "a run that an earlier release saved can be merged, and still refuses additions" {
  fresh =
    Model.new(samples.documents("a b | c d"), Options { topic_count: 2 }, random.new(each(1..=5)))
  var model = Model.restore(SavedRun { snapshot: fresh.snapshot(), collection: none }.encode())
  model.merge(0, 1)
  for _ in 0..2 {
    expect model.counts() == [0, 4]
    expect model.add([["a"]]) fails SavedByEarlierRelease {}
    model = Model.restore(model.save())
  }
}

test "a run that the first release saved can be merged, and its anchor holds" {
  var model = Model.restore(from_hex(after_300_sweeps))
  expect model.merge(2, 0) fails :anchored(Anchor { word: "b", topic: 2 })
  expect model.save() == from_hex(after_300_sweeps)
  model.merge(0, 2)
  model.merge(1, 2)
  expect model.counts() == [0, 0, 9]
}

test "bytes that were changed, cut short or added to are refused" {
  saved = a_and_b("a b c | c a").save()
  expect Model.restore(saved + [0]) fails :damaged
  for at in 0..saved.size {
    expect Model.restore(saved[..at]) fails :damaged
    var changed = copy saved
    changed[at] ^= 1
    expect Model.restore(changed) fails :damaged
  }
}

type Forgery =
  | moved_anchor
  | no_topic
  | no_word
  | no_document
  | repeated_word
  | too_few_anchors
  | anchor_to_no_topic
  | stuck_generator

test "a snapshot that breaks a rule is refused, though its checksum is right" {
  var run = SavedRun.decode(a_and_b("a b c").save(), 100)
  if each(true, false) { run.collection = none }
  edit forged = run.snapshot
  match each(Forgery.all) {
    :moved_anchor => forged.tokens[0].topic = 1
    :no_topic => forged.tokens[2].topic = 2
    :no_word => forged.tokens[2].word = 3
    :no_document => forged.tokens[2].document = 1
    :repeated_word => forged.words[2] = "a"
    :stuck_generator => forged.rng = (0, 0, 0, 0)
    :too_few_anchors => forged.anchors.truncate(2)
    :anchor_to_no_topic => {
      forged.words.push("d")
      forged.anchors.push(2)
    }
  }

  expect Model.restore(run.encode()) fails :damaged
}

test "a model whose bytes claim the most sweeps that there can be still trains" {
  var original = trained(samples.documents("a b c | c a"))
  var run = original.saved_run()
  run.snapshot.sweeps = Size.largest()
  var forged = Model.restore(run.encode())
  original.train(2)
  forged.train(2)
  expect forged.tally == original.tally and forged.sweeps == Size.largest()
}

test "a model with more counts than the caller allows isn't restored" {
  // Two topics, for each of three words, one document and the whole.
  saved = a_and_b("a b c").save()
  expect Model.restore(saved, max_counts: 10).token_count() == 3
  expect Model.restore(saved, max_counts: 9) fails :too_large
}
