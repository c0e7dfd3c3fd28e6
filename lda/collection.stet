// What a model remembers so that it can choose its words again when it's added to: its rules for
// dropping words, and its documents with all but their stop words, which can never be kept.

part proofs/collection

import bytes { Bytes }
import ./options { Dropping, Rules, Share }
import ./tally { Tally }
import ./vocabulary { Vocabulary, is_kept, words_decide_lookups }

pub type Collection {
  // These three are a Dropping. The saved form has them one by one, and nesting them would change
  // it.
  stop_words: List<Text>,
  min_documents: Size,
  max_document_share: Share,
  words: List<Text>,
  // Each document's tokens, as positions in `words`.
  documents: List<List<Size>>,
}
  claim every tokens in @documents {
    every word in tokens { word < @words.size }
  }

pub Collection is Bytes { is_saved = true }

pub spec fn Collection.size(self) -> Int { @documents.size }

pub spec fn Collection.words_in(self, document: Int) -> [Text] {
  require 0 <= document < @size()

  @documents[document].map(word => @words[word])
}

// Whether it remembers just these documents, and these rules for dropping words.
pub spec fn Collection.is_of(self, documents: [List<Text>], dropping: Dropping) -> Bool {
  identical(@dropping(), dropping)
    and @size() == documents.size
    and every document, tokens in documents {
      @words_in(document) == tokens.filter(word => not @stop_words.has(word))
    }
}

// Whether this is `earlier` followed by more documents.
pub spec fn Collection.follows(self, earlier: Collection, documents: [List<Text>]) -> Bool {
  identical(@dropping(), earlier.dropping())
    and @size() == earlier.size() + documents.size
    and (every document in 0..earlier.size() { @words_in(document) == earlier.words_in(document) })
    and every at, tokens in documents {
      @words_in(earlier.size() + at) == tokens.filter(word => not @stop_words.has(word))
    }
}

// Whether a tally has these documents, each with just its words that are in the vocabulary.
pub spec fn Collection.explains(self, vocabulary: Vocabulary, tally: Tally) -> Bool {
  @size() == tally.by_document.size and every document in 0..@size() {
    tally.words_in(document) == @words_in(document).filter_map(word => vocabulary.id_of(word))
  }
}

pub fn Collection.of(documents: [List<Text>], dropping: Dropping) -> Collection {
  claim result.is_of(documents, dropping)

  Dropping { stop_words, min_documents, max_document_share } = dropping
  var collection = Collection {
    stop_words,
    min_documents,
    max_document_share,
    words: [],
    documents: [],
  }

  collection.add(documents)
  collection
}

pub fn Collection.dropping(self) -> Dropping {
  Collection { stop_words, min_documents, max_document_share, .. } = self
  Dropping { stop_words, min_documents, max_document_share }
}

pub fn Collection.add(edit self, documents: [List<Text>]) {
  claim @follows(old self, documents)

  stop_words = Set.of(@stop_words)
  var positions = Map<Text, Size>()
  for position, word in @words { positions[word] = position }

  for done, tokens in documents {
    invariant are_positions(positions, @words)
    invariant @documents.size == old @documents.size + done

    invariant every at in 0..done {
      @words_in((old self).size() + at) == documents[at].filter(word => not @stop_words.has(word))
    }

    @documents.push(numbered(tokens, stop_words, edit @words, edit positions))
  }
}

// Returns the position of each token that isn't a stop word, adding those that are new to `words`.
fn numbered(
  tokens: [Text],
  stop_words: Set<Text>,
  edit words: List<Text>,
  edit positions: Map<Text, Size>,
) -> List<Size> {
  proved require are_positions(positions, words)
  claim are_positions(positions, words) and (old words).is_prefix_of(words)
  claim every position in result { position < words.size }
  claim result.map(position => words[position]) == tokens.filter(word => not stop_words.has(word))

  var numbers = List<Size>()
  for word in tokens {
    invariant are_positions(positions, words) and (old words).is_prefix_of(words)

    if stop_words.has(word) { continue }
    position = positions.get_or_insert(word, words.size)
    if position == words.size { words.push(word) }
    numbers.push(position)
  }

  numbers
}

spec fn are_positions(positions: Map<Text, Size>, words: [Text]) -> Bool {
  every word, position in positions { position < words.size and words[position] == word }
}

// The documents as they were given, less their stop words.
pub fn Collection.spelled(self) -> List<List<Text>> {
  claim result.size == @size()
  claim every document, tokens in result { tokens == @words_in(document) }

  @documents.map(tokens => tokens.map(word => @words[word]))
}

// For each document, the vocabulary's id of each token whose word is kept.
pub fn Collection.kept_ids(self, vocabulary: Vocabulary) -> List<List<Size>> {
  claim result.size == @size()
  claim every document, kept in result {
    kept == @words_in(document).filter_map(word => vocabulary.id_of(word))
  }

  ids = @words.map(word => vocabulary.id_of(word))
  prove every document, tokens in @documents {
    tokens.filter_map(word => ids[word])
      == @words_in(document).filter_map(word => vocabulary.id_of(word))
  } by {
    looked_up_once(tokens, @words, ids, vocabulary)
  }

  @documents.map(tokens => tokens.filter_map(word => ids[word]))
}

pub fn Collection.matches(self, vocabulary: Vocabulary, tally: Tally) -> Bool {
  claim result == @explains(vocabulary, tally)

  // The sizes come first, since a few forged bytes can give a tally any number of documents.
  if @documents.size != tally.by_document.size { return false }

  tally.group_by_document(token => token.word) == @kept_ids(vocabulary)
}
