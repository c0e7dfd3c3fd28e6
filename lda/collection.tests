import /tests/helpers/samples

test "a collection has its documents' words in order, however rare, but no stop word" {
  dropping = Dropping { stop_words: ["the"], min_documents: 2, max_document_share: 1.0 }
  collection = Collection.of(samples.documents("b the a b | | the | a c"), dropping)
  expect collection.spelled() == samples.documents("b a b | | | a c")
  expect collection.words == ["b", "a", "c"]
}

pub type CollectionForgery =
  | no_word
  | lost_token
  | extra_token
  | swapped_tokens
  | lost_document
  | extra_document

// Spoils the collection of "a b x | b a |" for tests/damaged_bytes.tests, which can't reach its
// fields.
pub fn forge(edit collection: Collection, forgery: CollectionForgery) {
  match forgery {
    :no_word => collection.words.truncate(2)
    :lost_token => collection.documents[1].truncate(1)
    :extra_token => collection.documents[2].push(0)
    :swapped_tokens => collection.documents[1].reverse()
    :lost_document => collection.documents.truncate(2)
    :extra_document => collection.documents.push([])
  }
}
