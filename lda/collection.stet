// What a model remembers so that it can choose its words again when it's added to: its rules for
// dropping words, and its documents with all but their stop words, which can never be kept.

import bytes { Bytes }
import ./options { Options, Share }
import ./tally { Tally }
import ./vocabulary { Vocabulary }

pub type Collection {
  pub readonly stop_words: List<Text>,
  pub readonly min_documents: Size,
  pub readonly max_document_share: Share,
  words: List<Text>,
  // Each document's tokens, as positions in `words`.
  documents: List<List<Size>>,
}
  claim every tokens in @documents {
    every word in tokens { word < @words.size }
  }

pub Collection is Bytes { is_saved = true }

pub fn Collection.of(documents: [List<Text>], options: Options) -> Collection {
  stop_words = Set.of(options.stop_words)
  var seen = Vocabulary.of([]), numbered = List<List<Size>>()
  for tokens in documents { numbered.push(number_words(tokens, stop_words, edit seen)) }

  Collection {
    stop_words: options.stop_words,
    min_documents: options.min_documents,
    max_document_share: options.max_document_share,
    words: seen.words,
    documents: numbered,
  }
}

fn number_words(tokens: [Text], stop_words: Set<Text>, edit seen: Vocabulary) -> List<Size> {
  var ids = List<Size>()
  for word in tokens {
    if not stop_words.has(word) { ids.push(seen.add(word)) }
  }

  ids
}

// The documents as they were given, less their stop words.
pub fn Collection.spelled(self) -> List<List<Text>> {
  @documents.map(tokens => tokens.map(word => @words[word]))
}

// Whether a tally has these documents, each with just its words that are in the vocabulary.
pub fn Collection.matches(self, vocabulary: Vocabulary, tally: Tally) -> Bool {
  if @documents.size != tally.by_document.size { return false }
  ids = @words.map(word => vocabulary.id_of(word))
  for document, tokens in tally.tokens_by_document() {
    kept = @documents[document].filter_map(word => ids[word])
    if tokens.map(token => token.word) != kept { return false }
  }

  true
}
