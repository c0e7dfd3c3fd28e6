import /tests/helpers/models {
  FewTopics, generated, is_near, main_topic, placed, three_topics, trained,
}
import /tests/helpers/samples { Word, from_hex, spelled }

pub fn tally_of(model: Model) -> Tally { model.tally }
pub fn generator_of(model: Model) -> random.Rng { model.rng }

// Anchors a to topic 0 and b to topic 1, so that blends of those two words are known exactly.
fn a_and_b(text: Str) -> Model {
  anchored = [Anchor { word: "a", topic: 0 }, Anchor { word: "b", topic: 1 }]
  trained(samples.documents(text), Options { topic_count: 2, anchors: anchored })
}

fn found_documents(matches: [Match]) -> List<Size> { matches.map(found => found.document) }

test "a document's blend is each topic's share of its tokens" {
  model = a_and_b("a b b b | | a")
  expect model.blend(0)?.shares == [0.25, 0.75]
  expect model.blend(1) is none
  expect model.blend(2)?.shares == [1.0, 0.0]
}

test "a document of any length has its exact shares, and is placed with them too" (a: u8, b: u8) {
  line = "a ".repeat(20 * Int(a) + 1) + "b ".repeat(Int(b) + 1)
  model = a_and_b(line)
  share_of_b = (F64(b) + 1.0) / (20.0 * F64(a) + F64(b) + 2.0)
  for blend in [model.blend(0) else panic("it has tokens"), placed(model, line)] {
    expect is_near(blend.shares[0], 1.0 - share_of_b) and is_near(blend.shares[1], share_of_b)
  }
}

test "a search puts the closest first, keeps ties in order and skips empty documents" {
  model = a_and_b("b | a b | | a a | a a a b | a")
  only_a = Blend.of([1.0, 0.0]) else panic("the weights are valid")
  expect found_documents(model.search(only_a)) == [3, 5, 4, 1, 0]
  expect model.search(only_a, limit: 1) == [Match { document: 3, distance: 0.0 }]
  expect model.search(only_a, limit: 0) == []
}

test "documents that are equally far stay in order, whatever else they're about" {
  anchored = List.filled_by(3, topic => Anchor { word: "w{topic}", topic })
  documents = spelled([[0], [0, 1], [0, 0, 1, 2], [1], [1, 1, 2]])
  matches = trained(documents, Options { ..three_topics, anchors: anchored }).similar_to(0)
  expect found_documents(matches) == [1, 2, 3, 4]
  expect matches[2].distance == 1.0 and matches[3].distance == 1.0
}

test "a document isn't listed as similar to itself, and an empty one is similar to none" {
  model = a_and_b("a | a a | | b")
  expect found_documents(model.similar_to(1)) == [0, 3]
  expect found_documents(model.similar_to(0, limit: 1)) == [1]
  expect model.similar_to(2) == []
}

// Hellinger's distance squared, in its other form: 1 less the Bhattacharyya coefficient.
fn plain_squared_distance(first: [Size], second: [Size]) -> F64 {
  var overlap = 0.0
  for topic, count in first { overlap += F64(count * second[topic]).sqrt() }
  1.0 - overlap / F64(first.sum() * second.sum()).sqrt()
}

// Expects the `limit` least distances from a document to the candidates, each with its document.
// Those that are equally far must have just the same distance, and stay in order.
fn expect_closest(model: Model, matches: [Match], from: Size, candidates: [Int], limit: Size) {
  wanted = model.counts_of_document(from)
  squares = Map.of(candidates, document => {
    (document, plain_squared_distance(wanted, model.counts_of_document(document)))
  })

  least = squares.values().sorted_by(square => square)
  expect matches.size == min(limit, candidates.size)
  expect Set.of(found_documents(matches)).size == matches.size
  for at, found in matches {
    expect is_near(squares.get(found.document), found.distance.powi(2))
    expect is_near(least[at], found.distance.powi(2))
    expect (found.distance == 1.0) == (least[at] == 1.0)
    if at > 0 and least[at] - least[at - 1] < 1e-14 {
      earlier = matches[at - 1]
      expect earlier.distance == found.distance and earlier.document < found.document
    }
  }
}

fn expect_plain_searches(model: Model, limit: Size) {
  filled = List
    .filled_by(model.document_count(), document => document)
    .filter(document => model.counts_of_document(document).sum() > 0)
  for document in filled {
    blend = model.blend(document) else panic("a document with tokens has a blend")
    expect_closest(model, model.search(blend, limit), document, filled, limit)
    others = filled.filter(other => other != document)
    expect_closest(model, model.similar_to(document, limit), document, others, limit)
  }
}

test "a search finds what measuring every document would" (
  words: List<List<Word>>,
  topic_count: FewTopics,
  seed: u8,
  limit: u8,
) {
  expect_plain_searches(generated(words, topic_count, seed), limit)
}

test "a search fills any limit that it can, and the default is ten" {
  documents = samples.themed_documents() + [[]]
  model = Model.new(documents, Options { topic_count: each(3, 40) }, random.new(1))
  expect_plain_searches(model, limit: each(11, 29, 30, 1_000_000))
  blend = model.blend(0) else panic("it has tokens")
  expect model.search(blend).size == 10 and model.similar_to(0).size == 10
}

test "documents with the same blend are found though they share no word" {
  pair = samples.documents("sea0 sea1 sea2 sky0 sky1 sky2 | sea3 sea4 sea5 sky3 sky4 sky5")
  model = trained(samples.themed_documents() + pair)
  expect found_documents(model.similar_to(30, limit: 1)) == [31]
}

test "a new document is placed among the themes of its words" {
  model = trained(samples.themed_documents())
  blend = placed(model, "sea1 sea2 sea2 sky7 unheard")
  for document, share in [0.75, 0.25, 0.0] {
    expect (blend.shares[main_topic(model, document)] - share).abs() < 0.01
  }

  expect found_documents(model.search(blend)).sorted() == List.filled_by(10, at => 3 * at)
}

test "a word of two themes is placed by the words around it" {
  var documents = samples.themed_documents()
  for document in 0..30 {
    if document % 3 != 2 { documents[document].extend(samples.tokens("blue blue")) }
  }

  model = trained(documents)
  expect placed(model, "blue sea1 sea2").shares[main_topic(model, 0)] > 0.95
  expect placed(model, "blue sky1 sky2").shares[main_topic(model, 1)] > 0.95
}

test "a rare word is placed with its theme, and not in a topic that has no tokens" {
  sea = samples.tokens("buoy" + " sea".repeat(40))
  sky = samples.tokens("kite" + " sky".repeat(40))
  anchored = [Anchor { word: "sea", topic: 0 }, Anchor { word: "sky", topic: 1 }]
  documents = List.filled(2, sea) + List.filled(2, sky)
  model = trained(documents, Options { ..three_topics, anchors: anchored })
  expect model.counts() == [82, 82, 0]
  expect placed(model, "buoy").shares[0] > 0.99
}

test "an anchored word is placed in its topic, whatever is around it" {
  blend = placed(a_and_b("a b"), "a a a a a a a a a b")
  expect is_near(blend.shares[0], 0.9) and is_near(blend.shares[1], 0.1)
}

test "a document with no known word has no place" {
  expect a_and_b("a b").place(samples.tokens(each("", "c d"))) is none
}

test "placing works at the ends of the priors' range" {
  options = Options { topic_count: 5, alpha: each(1e-50, 1e50), beta: each(1e-50, 1e50) }
  blend = placed(trained(samples.documents("a b | b c"), options), "a c c")
  expect is_near(blend.shares.sum(), 1.0)
}

test "placing a document changes neither the model nor the rest of its run" (
  words: List<List<Word>>,
  new_words: List<Word>,
  topic_count: FewTopics,
  seed: u8,
) {
  var used = generated(words, topic_count, seed), untouched = generated(words, topic_count, seed)
  tokens = spelled([new_words])[0]
  expect used.place(tokens) == used.place(tokens.reversed())
  expect used.save() == untouched.save()
  used.train(2)
  untouched.train(2)
  expect used.save() == untouched.save()
}

test "a run that's saved and restored ends as one that wasn't" (
  words: List<List<Word>>,
  topic_count: FewTopics,
  seed: u8,
) {
  var whole = generated(words, topic_count, seed), paused = generated(words, topic_count, seed)
  before = each(0..=4)
  whole.train(4)
  paused.train(before)
  var resumed = Model.restore(paused.save())
  resumed.train(4 - before)
  expect resumed.save() == whole.save() and resumed.topics() == whole.topics()
  expect resumed.tally == whole.tally and resumed.priors == whole.priors and resumed.sweeps == 4
}

// The proofs are about the source. This also tries the built code, with enough topics for vectors.
test "a long run of many topics ends alike, though it's restored every few sweeps" {
  anchored = [Anchor { word: "sea0", topic: 1 }]
  options = Options { topic_count: each(2, 33, 300), anchors: anchored, stop_words: ["sky0"] }
  documents = samples.themed_documents()[..6] + [[], samples.tokens("sky0")]
  var whole = Model.new(documents, options, random.new(1))
  var paused = copy whole
  for sweeps in 0..25 {
    paused.train(sweeps)
    paused = Model.restore(paused.save())
  }

  whole.train(300)
  expect paused.tally == whole.tally and paused.save() == whole.save()
}

// The first release saved these, for "a b c a | | c d b d c |" with b anchored to topic 2 of 3.
const after_300_sweeps = """
  3557d6a688a20d1314af2db838ab7bdeab87da3df6641f11bcb1cc7c8c753b1fb95d3e91ebea6d761fb3a2f69bcfe83c
  261f5e407efa3e5e92eb64e002e0e003a903506b6583f7dd020000020100020200020000010202020302020102000302
  010202192c0104822030464be29a9999999999d93fe29a9999999999c93f644161416241634164
  """

const after_500_sweeps = """
  8b2f1bb988a20d1314af2db838ab7bdeab87da3df6641f789a6825a0d66a591f03c9b4d2fda082fc1f759d8d0bf3352f
  371fdb3917be5001d2ef64e002e0e003a903506b6583f7dd000000020100020200000000020202020302020102020302
  02020219f40104822030464be29a9999999999d93fe29a9999999999c93f644161416241634164
  """

test "a run that the first release saved goes on as it did there, and is saved alike" {
  var model = Model.restore(from_hex(after_300_sweeps))
  expect model.sweeps == 300 and model.document_count() == 4 and model.anchor_of("b") == 2
  expect model.save() == from_hex(after_300_sweeps)
  model.train(200)
  expect model.save() == from_hex(after_500_sweeps)
}

// The last release without additions saved this, for the model in the test below.
const before_additions = """
  3ad93e9f88a20d1314af2db838ab7bdeab87da3df6641f0427fbe4f81e232b1f320707e961eb0cd71f1c2a520cc17a96
  c41f9783b3474ef60e2a63e002e003a803506b6583f7dd02000002010002000001020202010202020201000301020305
  04822030464be29a9999999999d93fe29a9999999999c93f63416141624164
  """

test "a run goes as it did before there were additions, whether it's restored or made anew" {
  options = Options {
    topic_count: 3,
    anchors: [Anchor { word: "b", topic: 2 }],
    alpha: 0.4,
    beta: 0.2,
    stop_words: ["the"],
    min_documents: 2,
    max_document_share: 0.5,
  }

  documents = samples.documents("the a b c a x | | c d the b d c | a d c")
  var fresh = Model.new(documents, options, random.new(1))
  var restored = Model.restore(from_hex(before_additions))
  fresh.train(25)
  restored.train(20)
  expect fresh.snapshot() == restored.snapshot()
  expect List.filled_by(4, document => copy restored.counts_of_document(document))
    == [[1, 1, 1], [0, 0, 0], [0, 0, 3], [0, 1, 1]]
}

test "a run that an earlier release saved refuses every addition, however often it's saved" {
  saved = from_hex(each(after_300_sweeps, before_additions))
  var model = Model.restore(saved)
  for _ in 0..2 {
    expect model.add([["a"]]) fails SavedByEarlierRelease {}
    expect model.add(anchors: [Anchor { word: "a", topic: 0 }]) fails SavedByEarlierRelease {}
    expect model.add() fails SavedByEarlierRelease {}
    expect model.save() == saved
    model = Model.restore(model.save())
  }

  expect "{SavedByEarlierRelease {}}".contains("an earlier release saved it")
}

test "a run that an earlier release saved can be merged, and still refuses additions" {
  fresh =
    Model.new(samples.documents("a b | c d"), Options { topic_count: 2 }, random.new(each(1..=5)))
  var model = Model.restore(SavedRun { snapshot: fresh.snapshot(), collection: none }.encode())
  model.merge(0, 1)
  for _ in 0..2 {
    expect model.counts() == [0, 4]
    expect model.add([["a"]]) fails SavedByEarlierRelease {}
    model = Model.restore(model.save())
  }
}

test "a run that the first release saved can be merged, and its anchor holds" {
  var model = Model.restore(from_hex(after_300_sweeps))
  expect model.merge(2, 0) fails :anchored(Anchor { word: "b", topic: 2 })
  expect model.save() == from_hex(after_300_sweeps)
  model.merge(0, 2)
  model.merge(1, 2)
  expect model.counts() == [0, 0, 9]
}

test "bytes that were changed, cut short or added to are refused" {
  saved = a_and_b("a b c | c a").save()
  expect Model.restore(saved + [0]) fails :damaged
  for at in 0..saved.size {
    expect Model.restore(saved[..at]) fails :damaged
    var changed = copy saved
    changed[at] ^= 1
    expect Model.restore(changed) fails :damaged
  }
}

type Forgery =
  | moved_anchor
  | no_topic
  | no_word
  | no_document
  | repeated_word
  | too_few_anchors
  | anchor_to_no_topic
  | stuck_generator

test "a snapshot that breaks a rule is refused, though its checksum is right" {
  var run = SavedRun.decode(a_and_b("a b c").save(), 100)
  if each(true, false) { run.collection = none }
  edit forged = run.snapshot
  match each(Forgery.all) {
    :moved_anchor => forged.tokens[0].topic = 1
    :no_topic => forged.tokens[2].topic = 2
    :no_word => forged.tokens[2].word = 3
    :no_document => forged.tokens[2].document = 1
    :repeated_word => forged.words[2] = "a"
    :stuck_generator => forged.rng = (0, 0, 0, 0)
    :too_few_anchors => forged.anchors.truncate(2)
    :anchor_to_no_topic => {
      forged.words.push("d")
      forged.anchors.push(2)
    }
  }

  expect Model.restore(run.encode()) fails :damaged
}

test "a model whose bytes claim the most sweeps that there can be still trains" {
  var original = trained(samples.documents("a b c | c a"))
  var run = original.saved_run()
  run.snapshot.sweeps = Size.largest()
  var forged = Model.restore(run.encode())
  original.train(2)
  forged.train(2)
  expect forged.tally == original.tally and forged.sweeps == Size.largest()
}

test "a model with more counts than the caller allows isn't restored" {
  // Two topics, for each of three words, one document and the whole.
  saved = a_and_b("a b c").save()
  expect Model.restore(saved, max_counts: 10).token_count() == 3
  expect Model.restore(saved, max_counts: 9) fails :too_large
}
