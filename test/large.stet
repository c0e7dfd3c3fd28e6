// Runs every call on 5,000 documents of 200 tokens, checks the rules at that size, and times it.

import random
import topics { Anchor, Model, Options }

const document_count = 5000
const document_length = 200
const theme_count = 50
const words_per_theme = 400
const sweeps = 4
const added_count = 100

// Each document has two themes, and a theme's first words are its commonest.
fn make_document(edit rng: random.Rng) -> List<Text> {
  themes = [rng.below(theme_count), rng.below(theme_count)]
  List.filled_by(document_length, at => {
    reach = 1 + rng.below(words_per_theme)
    "t{themes[at % 2]}w{rng.below(reach)}"
  })
}

fn report(step: Str, edit start: MonotonicTime) {
  Console.print("{step}: {Clock.monotonic() - start}")
  start = Clock.monotonic()
}

fn check(holds: Bool, rule: Str) {
  if not holds { panic("broken: {rule}") }
}

// Adds the same batch to two models that are alike.
fn check_addition(edit model: Model, edit resumed: Model, edit rng: random.Rng) {
  batch = List.filled_by(added_count, _ => make_document(edit rng))
  var start = Clock.monotonic()
  check(model.add(batch) == document_count, "added documents take the next numbers")
  report("add {added_count} documents", edit start)

  total = (document_count + added_count) * document_length
  check(model.counts().sum() == total, "the counts add up after an addition")
  for document in 0..document_count {
    is_same = model.counts_of_document(document) == resumed.counts_of_document(document)
    check(is_same, "an addition moves no token")
  }

  _ = resumed.add(batch)
  check(resumed.save() == model.save(), "a restored run takes an addition alike")
}

// Merges a topic into the one that has the anchor.
fn check_merge(edit model: Model) {
  before = copy model
  var start = Clock.monotonic()
  model.merge(3, 7)
  report("merge", edit start)

  for document in 0..model.document_count() {
    var expected = copy before.counts_of_document(document)
    expected[7] += replace(edit expected[3], 0)
    check(model.counts_of_document(document) == expected, "a merge sums the two topics' counts")
  }

  check(Model.restore(model.save()).counts() == model.counts(), "a merged run is restored alike")
}

fn main() {
  var rng = random.new(1)
  documents = List.filled_by(document_count, _ => make_document(edit rng))
  options = Options { topic_count: theme_count, anchors: [Anchor { word: "t0w0", topic: 7 }] }

  var start = Clock.monotonic()
  var model = Model.new(documents, options, copy rng)
  report("new", edit start)
  first_blends = List.filled_by(document_count, document => model.blend(document))
  model.train(sweeps)
  report("{sweeps} sweeps", edit start)
  saved = model.save()
  var resumed = Model.restore(saved)
  report("save and restore {saved.size} bytes", edit start)
  check(model.topics().all(topic => topic.words.size == 10), "each topic has its words")
  report("topics", edit start)
  blend = model.place(documents[0]) else panic("the model has this document's words")
  report("place", edit start)
  check(model.search(blend).size == 10, "a search fills its limit")
  report("search", edit start)

  for document, first in first_blends {
    check(model.blend(document) != first, "training reaches every document")
  }

  check(model.save() == saved, "placing leaves the model alone")
  model.train(1)
  resumed.train(1)
  check(resumed.save() == model.save(), "a restored run goes on alike")
  check(model.counts().sum() == document_count * document_length, "the counts add up")
  counts = model.counts_of_word("t0w0") else panic("an anchored word is kept")
  check(counts[7] == counts.sum(), "an anchored word stays in its topic")

  check_addition(edit model, edit resumed, edit rng)
  check_merge(edit model)
}
