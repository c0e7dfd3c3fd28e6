import random
import /topics { Model }
import ./options { Options }
import /tests/helpers/samples

const dropping = Options { topic_count: 2, stop_words: ["the"], min_documents: 2 }

test "a collection has its documents' words in order, however rare, but no stop word" {
  collection = Collection.of(samples.documents("b the a b | | the | a c"), Rules.of(dropping))
  expect collection.spelled() == samples.documents("b a b | | | a c")
  expect collection.words == ["b", "a", "c"]
}

type Forgery = no_word | lost_token | extra_token | swapped_tokens | lost_document | extra_document

test "a run whose collection doesn't match its tokens is refused, though its checksum is right" {
  var run = Model.new(samples.documents("a b x | b a |"), dropping, random.new(1)).saved_run()
  expect Model.restore(run.encode()).save() == run.encode()

  edit collection = run.collection else panic("a new model has a collection")
  match each(Forgery.all) {
    :no_word => collection.words.truncate(2)
    :lost_token => collection.documents[1].truncate(1)
    :extra_token => collection.documents[2].push(0)
    :swapped_tokens => collection.documents[1].reverse()
    :lost_document => collection.documents.truncate(2)
    :extra_document => collection.documents.push([])
  }

  expect Model.restore(run.encode()) fails :damaged
}
