// The words that a topic lists, and their order.

import random
import topics { Model, Options }
import ./helpers/models { main_topic, model_of, three_topics, trained }
import ./helpers/samples

test "a topic's words are those of its theme, and not one that's in every document" {
  documents = samples.themed_documents().map(tokens => tokens + samples.tokens("the the the the"))
  model = trained(documents)
  for document, theme in samples.themes {
    number = main_topic(model, document)
    topic = model.topics(word_limit: 5)[number]
    expect topic.token_count == model.counts()[number] and topic.words.size == 5
    for entry in topic.words {
      expect entry.word.starts_with(theme)
      expect model.counts_of_word(entry.word) is some(counts) and counts[number] == entry.count
    }
  }
}

// Whether a word belongs before another in a topic's list. `words` has each kept token's word.
fn is_listed_before(model: Model, topic: Size, words: [Text], first: Str, second: Str) -> Bool {
  keys = [first, second].map(word => {
    counts = model.counts_of_word(word) else panic("the word is kept")
    in_topic = F64(counts[topic]) / F64(model.counts()[topic])
    overall = F64(words.count(other => other == word)) / F64(words.size)
    (-in_topic * (in_topic / overall).ln(), -counts[topic], words.find(word) else 0)
  })

  keys[0] < keys[1]
}

test "a topic lists all of its words by their divergence, and a limit only cuts that list" {
  documents = samples.themed_documents()
  words = documents.flat_map(tokens => tokens)
  var model = Model.new(documents, three_topics, random.new(1))
  model.train(each(0, 2))
  for number, topic in model.topics(word_limit: 1000) {
    expect topic.words.sum(entry => entry.count) == topic.token_count
    for at in 1..topic.words.size {
      expect is_listed_before(model, number, words, topic.words[at - 1].word, topic.words[at].word)
    }

    expect model.topics()[number].words == topic.words[..10]
  }
}

test "tied words go by where they first appeared, and not by when they were kept" {
  var model = model_of("b a | a", Options { topic_count: 1, min_documents: 2 })
  _ = model.add([["b"]])
  expect model.topics()[0].words.map(entry => "{entry.word} {entry.count}") == ["b 2", "a 2"]
}
