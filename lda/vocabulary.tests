import ./samples

const keep_all = Options { topic_count: 2 }

fn kept(text: Str, options: Options) -> List<Text> {
  Vocabulary.choose(samples.documents(text), options).words
}

test "words are numbered in the order that they first appear" {
  vocabulary = Vocabulary.choose(samples.documents("b a b | | c a"), keep_all)
  expect vocabulary.words == ["b", "a", "c"]
  expect vocabulary.id_of("c") == 2 and vocabulary.id_of("d") is none
}

test "words are compared exactly" {
  expect kept("Sea sea séa", keep_all) == ["Sea", "sea", "séa"]
}

test "stop words are dropped" {
  expect kept("the sea | the sky", Options { ..keep_all, stop_words: ["the", "of"] })
    == ["sea", "sky"]
}

test "a word is rare by its documents, however often one repeats it" {
  expect kept("a a a b | b c", Options { ..keep_all, min_documents: 2 }) == ["b"]
}

test "a word that's in just the greatest share of documents is kept" {
  text = "at over |".repeat(29) + "over" + "|".repeat(70)
  expect samples.documents(text).size == 100
  expect kept(text, Options { ..keep_all, max_document_share: 0.29 }) == ["at"]
}
