import ./lda/samples

// Generated documents have few words, so that they share them.
type Word = Size where it < 6
type FewTopics = Size where 1 <= it <= 5

const three_topics = Options { topic_count: 3 }

fn spelled(documents: [List<Word>]) -> List<List<Text>> {
  documents.map(words => words.map(word => "w{word}"))
}

fn trained(documents: [List<Text>], options: Options = three_topics, seed: Int = 1) -> Model {
  var model = Model.new(documents, options, random.new(seed))
  model.train(100)
  model
}

fn main_topic(model: Model, document: Size) -> Size {
  model.counts_of_document(document).find_max_by(count => count) else panic("there are topics")
}

test "training gives each theme a topic of its own" {
  model = trained(samples.themed_documents(), seed: each(0..5))
  expect [0, 1, 2].map(document => main_topic(model, document)).sorted() == [0, 1, 2]
  for document in 0..30 {
    expect main_topic(model, document) == main_topic(model, document % 3)
  }
}

test "the counts add up to the tokens kept, after every sweep" (
  words: List<List<Word>>,
  topic_count: FewTopics,
  seed: u8,
) {
  documents = spelled(words)
  all_tokens = documents.flat_map(tokens => tokens)
  kept =
    all_tokens.filter(word => word != "w0" and documents.count(tokens => tokens.has(word)) >= 2)
  options = Options { topic_count, stop_words: ["w0"], min_documents: 2 }
  var model = Model.new(documents, options, random.new(seed))
  for _ in 0..3 {
    expect model.token_count() == kept.size and model.counts().sum() == kept.size
    for word in Set.of(all_tokens) {
      total = model.counts_of_word(word).map(counts => counts.sum())
      expect total == if kept.has(word) { kept.count(other => other == word) } else { none }
    }

    for document, tokens in documents {
      expect model.counts_of_document(document).sum() == tokens.count(word => kept.has(word))
    }

    model.train(1)
  }
}

test "a run that pauses ends as one that doesn't" (
  words: List<List<Word>>,
  topic_count: FewTopics,
  seed: u8,
) {
  var whole = Model.new(spelled(words), Options { topic_count }, random.new(seed))
  var paused = Model.new(spelled(words), Options { topic_count }, random.new(seed))
  before = each(0..=4)
  whole.train(4)
  paused.train(before)
  paused.train(4 - before)
  expect paused.tally.tokens == whole.tally.tokens and paused.sweeps == 4
}

test "other random numbers give another run" {
  documents = samples.themed_documents()
  expect Model.new(documents, three_topics, random.new(1)).tally.tokens
    != Model.new(documents, three_topics, random.new(2)).tally.tokens
}

test "a model with no tokens trains, and counts nothing" {
  model = trained(each([], samples.documents(" | ")))
  expect model.token_count() == 0 and model.counts() == [0, 0, 0]
}
