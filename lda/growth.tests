// Runs generated batches, merges and sweeps, and compares each addition with a new model of
// everything.

import /topics { Anchor, BadAnchor, Model, Options }
import /tests/helpers/samples { spelled }

// Generated documents have few words, so that they share them.
type Word = Size where it < 8
type Few = Size where it < 4
type Document = List<Word> where it.size <= 6
type Documents = List<Document> where it.size <= 4

// Topic 3 doesn't exist, and w0 is a stop word.
type Anchors = List<(Word, Few)> where it.size <= 2
type Step = documents(Documents) | batch(Documents, Anchors) | train(Few) | merge(Few, Few)

fn options_of(min_documents: Size, quarters: Size) -> Options {
  max_document_share = F64(quarters + 1) / 4.0
  Options {
    topic_count: 3,
    alpha: 0.4,
    beta: 0.2,
    stop_words: ["w0"],
    min_documents,
    max_document_share,
  }
}

fn batch_of(step: Step) -> (List<List<Text>>, List<Anchor>) {
  match step {
    :documents(words) => (spelled(words), [])
    :batch(words, anchors) =>
      (spelled(words), anchors.map(((word, topic)) => Anchor { word: "w{word}", topic }))
    :train(_) | :merge(_, _) => ([], [])
  }
}

// Returns why the step's batch was refused, if it was.
fn refusal_of(edit model: Model, step: Step) -> BadAnchor? {
  if step is :train(sweeps) { model.train(sweeps) }
  if step is :merge(from, into) {
    model.merge(from, into) catch _ {}
  }

  (documents, anchors) = batch_of(step)
  count = model.document_count()
  first = model.add(documents, anchors) catch BadAnchor(reason) { return reason }
  expect first == count
  none
}

fn without_topics(model: Model) -> List<(Size, Size)> {
  model.saved_run().snapshot.tokens.map(token => (token.document, token.word))
}

// The document and the topic of each of a word's tokens, in order.
fn tokens_of(model: Model, word: Str) -> List<(Size, Size)> {
  snapshot = model.saved_run().snapshot
  snapshot.tokens
    .filter(token => snapshot.words[token.word] == word)
    .map(token => (token.document, token.topic))
}

test "batches keep what a new model of them all would, and are refused just when it would be" (
  first: Documents,
  steps: List<Step>,
  min_documents: Few,
  quarters: Few,
) {
  var whole = spelled(first), options = options_of(min_documents, quarters)
  var model = Model.new(whole, options, random.new(1))
  for step in steps {
    saved = model.save()
    refusal = refusal_of(edit model, step)
    (documents, anchors) = batch_of(step)
    joined = Options { ..options, anchors: options.anchors + anchors }
    fresh = Model.new(whole + documents, joined, random.new(2)) catch reason {
      expect refusal == reason and model.save() == saved
      continue
    }

    (run, fresh_run) = (model.saved_run(), fresh.saved_run())
    expect refusal is none and run.collection == fresh_run.collection
    expect run.snapshot.words == fresh_run.snapshot.words
    expect run.snapshot.anchors == fresh_run.snapshot.anchors
    expect run.snapshot.priors == fresh_run.snapshot.priors
    expect without_topics(model) == without_topics(fresh)
    expect model.counts().sum() == fresh.token_count()
    whole += documents
    options = joined
  }
}

test "an addition only moves the tokens of words that it anchors" (
  first: Documents,
  steps: List<Step>,
  min_documents: Few,
  quarters: Few,
) {
  var model = Model.new(spelled(first), options_of(min_documents, quarters), random.new(1))
  for step in steps {
    before = copy model
    if refusal_of(edit model, step) is not none or step is :train(_) | :merge(_, _) { continue }
    expect model.sweeps == before.sweeps
    for word in before.saved_run().snapshot.words.filter(word => model.has_word(word)) {
      moved_to = batch_of(step).1.first_where(anchor => anchor.word == word)?.topic
      expect tokens_of(model, word).filter(((document, _)) => document < before.document_count())
        == tokens_of(before, word).map(((document, topic)) => (document, moved_to else topic))
    }
  }
}

test "the same additions, merges and sweeps end alike, wherever the run is saved and restored" (
  first: Documents,
  steps: List<(Step, Bool)>,
  min_documents: Few,
  quarters: Few,
) {
  var whole = Model.new(spelled(first), options_of(min_documents, quarters), random.new(1))
  var paused = copy whole
  for (step, is_restored) in steps {
    if is_restored { paused = Model.restore(paused.save()) }
    expect refusal_of(edit paused, step) == refusal_of(edit whole, step)
  }

  expect paused.save() == whole.save() and paused.topics() == whole.topics()
}

test "a merge changes nothing but the first topic's tokens, and is only refused for a reason" (
  first: Documents,
  steps: List<Step>,
  min_documents: Few,
  quarters: Few,
) {
  var model = Model.new(spelled(first), options_of(min_documents, quarters), random.new(1))
  var anchors = List<Anchor>()
  for step in steps {
    if refusal_of(edit model, step) is none { anchors += batch_of(step).1 }
  }

  for from in -1..=3 {
    for into in -1..=3 {
      var merged = copy model, expected = model.saved_run()
      is_anchored = anchors.any(anchor => anchor.topic == from)
      if 0 <= from < 3 and 0 <= into < 3 and (from == into or not is_anchored) {
        merged.merge(from, into)
        for edit token in expected.snapshot.tokens {
          if token.topic == from { token.topic = into }
        }
      } else {
        expect merged.merge(from, into) fails _
      }

      // Restoring counts the tokens afresh.
      expect merged.save() == expected.encode()
      expect merged.topics() == Model.restore(expected.encode()).topics()
    }
  }
}
