// Where tokens start, in a new model and in an addition. None of these tests trains a model after
// adding to it.

import random
import /topics { Anchor, Model, Options }
import ./helpers/models { anchor, goal_and_bread, model_of, three_topics, two_topics }
import ./helpers/samples

test "a rare anchor starts its document in its topic, and one that's everywhere doesn't" {
  options = Options { ..three_topics, anchors: [Anchor { word: "buoy", topic: 1 }] }
  var documents = samples.themed_documents()
  documents[0].push("buoy")
  expect Model.new(documents, options, random.new(1)).counts_of_document(0)[1] >= 19

  for edit tokens in documents { tokens.push("buoy") }
  expect Model.new(documents, options, random.new(1)).counts().all(count => 170 < count < 260)
}

test "tokens start evenly spread, however many topics there are" {
  documents = [List.filled_by(8000, at => "w{at % 7}")]
  model = Model.new(documents, Options { topic_count: 40 }, random.new(1))
  expect model.counts().all(count => 150 < count < 250)
}

test "two rare anchors in a document pull on it equally" {
  anchored = [Anchor { word: "buoy", topic: 0 }, Anchor { word: "kite", topic: 2 }]
  long_document = samples.tokens("buoy kite" + " sea0".repeat(400))
  documents = samples.themed_documents() + [long_document]
  model = Model.new(documents, Options { ..three_topics, anchors: anchored }, random.new(1))
  counts = model.counts_of_document(30)
  expect 170 < counts[0] < 230 and 170 < counts[2] < 230
}

const football = "goal match keeper striker"
const baking = "bread flour dough oven"

// Trains a model on 50 documents of each theme, followed by the others.
fn football_and_baking(options: Options, others: [List<Text>] = [], seed: Int = 1) -> Model {
  themed = List.filled(50, samples.tokens(football)) + List.filled(50, samples.tokens(baking))
  var model = Model.new(themed + others, options, random.new(seed))
  model.train(200)
  model
}

fn added_counts(edit model: Model, line: Str) -> List<Size> {
  document = model.add([samples.tokens(line)])
  model.counts_of_document(document)
}

test "a new document starts in its theme's topic, with the new words that come first in it" {
  set_time_limit(120s)

  var successes = 0
  for seed in 1..=100 {
    var model = football_and_baking(goal_and_bread, seed: seed)
    counts = added_counts(edit model, "rye rye flour dough oven flour dough oven flour dough")
    if counts[1] >= 9 { successes += 1 }
  }

  expect successes >= 90
}

test "a new word follows one known word, wherever it stands, and goes to no other topic" {
  var model = football_and_baking(Options { ..goal_and_bread, topic_count: 10 })
  expect model.counts()[2..].all(count => count < 20)
  new_words = " rye".repeat(50)
  flour: List<Size> = model.counts_of_word("flour") else panic("it's kept")
  for topic, count in added_counts(edit model, each("{new_words} flour", "flour {new_words}")) {
    expect count == 0 or flour[topic] > 0
  }

  expect model.similar_to(100).all(found => found.document >= 50)
}

test "known words go to their own themes, and a new word is shared out as they are" {
  var model = football_and_baking(goal_and_bread)
  _ = added_counts(edit model, "rye ".repeat(1000) + "keeper flour dough bread")
  expect model.counts_of_word("keeper") == [51, 0] and model.counts_of_word("flour") == [0, 51]
  expect model.counts_of_word("rye") is some(counts) and 200 < counts[0] < 300
}

test "a word of two themes starts by the words around it, unless alpha is large" {
  others = samples.documents("{football} roll | {baking} roll |".repeat(20))
  var run = football_and_baking(goal_and_bread, others).saved_run()
  (line, topic) = each((football, 0), (baking, 1))
  (alpha, least, most) = each((0.1, 190, 200), (1000.0, 75, 125))
  run.snapshot.priors.alpha = alpha

  var model = Model.restore(run.encode())
  before: List<Size> = model.counts_of_word("roll") else panic("it's kept")
  _ = model.add(List.filled(200, samples.tokens("roll {line}")))
  after = model.counts_of_word("roll") else panic("it's kept")
  expect least <= after[topic] - before[topic] <= most
}

test "a word that comes into range goes by each document that it's in" {
  others = samples.documents("cup cup cup {football}")
  var model =
    football_and_baking(Options { ..goal_and_bread, min_documents: 2 }, others, seed: each(1..=5))
  expect added_counts(edit model, "cup cup {baking}") == [0, 6]
  expect model.counts_of_document(100) == [7, 0]
}

test "a word that comes back has lost its topics" {
  var model = model_of("a b | c d", Options { ..two_topics, max_document_share: 0.5 })
  model.merge(1, 0)
  _ = model.add(anchors: [anchor("b", 1)])
  expect model.counts_of_document(0) == [1, 1]
  _ = model.add([["a"]])
  expect model.counts_of_document(0) == [0, 1]
  _ = model.add([["e"]])
  expect model.counts_of_document(0) == [0, 2]
}

test "the documents of one batch don't learn from each other, as those of two batches do" {
  var together = model_of("goal | bread", goal_and_bread)
  var apart = copy together
  batch = samples.documents("bread rye |" + " rye".repeat(400))
  _ = together.add(batch)
  expect together.counts_of_document(2) == [0, 2]
  expect together.counts_of_document(3).all(count => 150 <= count <= 250)

  for document in batch { _ = apart.add([document]) }
  expect apart.counts_of_document(3) == [0, 400]
}

test "a new word follows an anchor of its own batch" {
  var model = football_and_baking(goal_and_bread)
  _ = model.add([samples.tokens("rye ".repeat(20) + "spelt")], [Anchor { word: "spelt", topic: 1 }])
  expect model.counts_of_word("rye") == [0, 20]
}

test "with nothing to go by, tokens start at random, and each addition draws afresh" {
  var model = football_and_baking(Options { ..goal_and_bread, topic_count: 4 })
  first = added_counts(edit model, "rye ".repeat(800))
  second = added_counts(edit model, "spelt ".repeat(800))
  expect first != second and (first + second).all(count => 150 < count < 250)
}

test "tokens can be added at the ends of the priors' range, and to a model that has none" {
  options = Options { topic_count: 5, alpha: each(1e-50, 1e50), beta: each(1e-50, 1e50) }
  var model = Model.new(each([], samples.documents("a b | b c")), options, random.new(1))
  expect added_counts(edit model, "a c c d").sum() == 4
}

test "one known word doesn't send a whole batch to one topic" {
  set_time_limit(120s)

  seed = each(1..=5)
  var rng = random.new(seed)
  documents = List.filled_by(1000, document => {
    List.filled_by(100, _ => "t{document % 10}w{rng.below(100)}") + ["page"]
  })

  var model = Model.new(documents[..1], Options { topic_count: 10 }, random.new(seed))
  _ = model.add(documents[1..])
  expect model.counts().all(count => 100 * count <= 15 * model.token_count())
}

test "new words follow the known ones if those are a quarter of the words, and not if they're fewer" {
  model = Model.new(samples.documents("goal | bread"), goal_and_bread, random.new(each(1..=5)))
  line = "bread" + " x y z".repeat(100)
  var quarter = copy model, fifth = copy model
  expect added_counts(edit quarter, line) == [0, 301]
  counts = added_counts(edit fifth, line + " w".repeat(100))
  expect counts.sum() == 401 and counts.all(count => 150 <= count <= 251)
}

type KnownCount = Size where it <= 5
type NewCount = Size where 1 <= it <= 18
type Repeats = Size where 1 <= it <= 300

fn words_named(name: Str, count: Size) -> List<Text> { List.filled_by(count, at => "{name}{at}") }

fn repeated(words: [Text], times: Size) -> List<Text> {
  words.flat_map(word => List.filled(times, word))
}

// The known words are all in topic 1, and beta is too small to start one anywhere else. The new
// words are too rare to keep until the batch brings a second document of them.
test "new words start at random just if under a quarter of a document's kept words are known" (
  known_count: KnownCount,
  new_count: NewCount,
  repeats: Repeats,
  seed: u8,
) {
  (is_earlier, is_anchored, is_restored) = (each(false, true), each(false, true), each(false, true))
  (known, new) = (words_named("known", known_count), words_named("new", new_count))
  document = repeated(known, repeats) + repeated(new, 1000 / new_count) + ["the", "rare"]
  anchors = if is_anchored { known.map(word => Anchor { word, topic: 1 }) } else { [] }
  options = Options { topic_count: 2, anchors, beta: 1e-50, stop_words: ["the"], min_documents: 2 }

  documents: List<List<Text>> = [known, known, document, new]
  first = if is_earlier { 3 } else { 2 }
  var model = Model.new(documents[..first], options, random.new(seed))
  model.merge(0, 1)
  if is_restored { model = Model.restore(model.save()) }
  _ = model.add(documents[first..])

  for word in known { expect model.counts_of_word(word) == [0, repeats + 2] }
  strays = model.counts_of_document(2)[0]
  if F64(known_count) / F64(known_count + new_count) < 0.25 {
    expect 400 < strays < 600
  } else {
    expect strays == 0
  }
}
