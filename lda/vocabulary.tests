import ./options { Anchor, Options }
import /tests/helpers/samples { Word, spelled }

const keep_all = Options { topic_count: 2 }

fn chosen_words(text: Str, options: Options) -> List<Text> {
  Vocabulary.choose(samples.documents(text), Rules.of(options)).words
}

test "words are numbered in the order that they first appear" {
  vocabulary = Vocabulary.choose(samples.documents("b a b | | c a"), Rules.of(keep_all))
  expect vocabulary.words == ["b", "a", "c"]
  expect vocabulary.id_of("c") == 2 and vocabulary.id_of("d") is none
}

test "words are compared exactly" {
  expect chosen_words("Sea sea séa", keep_all) == ["Sea", "sea", "séa"]
}

test "stop words are dropped" {
  expect chosen_words("the sea | the sky", Options { ..keep_all, stop_words: ["the", "of"] })
    == ["sea", "sky"]
}

test "a word is rare by its documents, however often one repeats it" {
  expect chosen_words("a a a b | b c", Options { ..keep_all, min_documents: 2 }) == ["b"]
}

test "a word that's in just the greatest share of documents is kept" {
  text = "at over |".repeat(29) + "over" + "|".repeat(70)
  expect samples.documents(text).size == 100
  expect chosen_words(text, Options { ..keep_all, max_document_share: 0.29 }) == ["at"]
}

test "a word is kept just if the options say so" (
  words: List<List<Word>>,
  min_documents: Word,
  stop_word: Word,
  anchored_word: Word,
) {
  quarters = each(0..=4)
  vocabulary = Vocabulary.choose(spelled(words), Rules {
    topic_count: 1,
    anchors: [Anchor { word: "w{anchored_word}", topic: 0 }],
    dropping: Dropping {
      stop_words: ["w{stop_word}"],
      min_documents,
      max_document_share: F64(quarters) / 4.0,
    },
  })

  for word in 0..6 {
    frequency = words.count(document => document.has(word))
    is_usual = frequency >= min_documents and 4 * frequency <= quarters * words.size
    is_wanted = word != stop_word and (word == anchored_word or is_usual)
    expect vocabulary.has("w{word}") == (frequency > 0 and is_wanted)
  }
}
