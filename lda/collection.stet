// What a model remembers so that it can choose its words again when it's added to: its rules for
// dropping words, and its documents with all but their stop words, which can never be kept.

import bytes { Bytes }
import ./options { Options, Share }
import ./tally { Tally }
import ./vocabulary { Vocabulary }

pub type Collection {
  pub readonly stop_words: List<Text>,
  pub readonly min_documents: Size,
  pub readonly max_document_share: Share,
  words: List<Text>,
  // Each document's tokens, as positions in `words`.
  documents: List<List<Size>>,
}
  claim every tokens in @documents {
    every word in tokens { word < @words.size }
  }

pub Collection is Bytes { is_saved = true }

pub fn Collection.of(documents: [List<Text>], options: Options) -> Collection {
  var collection = Collection {
    stop_words: options.stop_words,
    min_documents: options.min_documents,
    max_document_share: options.max_document_share,
    words: [],
    documents: [],
  }

  collection.add(documents)
  collection
}

pub fn Collection.add(edit self, documents: [List<Text>]) {
  stop_words = Set.of(@stop_words)
  var positions = Map<Text, Size>()
  for position, word in @words { positions[word] = position }

  for tokens in documents {
    @documents.push(numbered(tokens, stop_words, edit @words, edit positions))
  }
}

// Returns the position of each token that isn't a stop word, adding those that are new to `words`.
fn numbered(
  tokens: [Text],
  stop_words: Set<Text>,
  edit words: List<Text>,
  edit positions: Map<Text, Size>,
) -> List<Size> {
  var numbers = List<Size>()
  for word in tokens {
    if stop_words.has(word) { continue }
    position = positions.get_or_insert(word, words.size)
    if position == words.size { words.push(word) }
    numbers.push(position)
  }

  numbers
}

// The documents as they were given, less their stop words.
pub fn Collection.spelled(self) -> List<List<Text>> {
  @documents.map(tokens => tokens.map(word => @words[word]))
}

// For each document, the vocabulary's id of each token whose word is kept.
pub fn Collection.kept_ids(self, vocabulary: Vocabulary) -> List<List<Size>> {
  ids = @words.map(word => vocabulary.id_of(word))
  @documents.map(tokens => tokens.filter_map(word => ids[word]))
}

// Whether a tally has these documents, each with just its words that are in the vocabulary.
pub fn Collection.matches(self, vocabulary: Vocabulary, tally: Tally) -> Bool {
  // The sizes come first, since a few forged bytes can give a tally any number of documents.
  @documents.size == tally.by_document.size
    and @kept_ids(vocabulary)
      == tally.tokens_by_document().map(tokens => tokens.map(token => token.word))
}
