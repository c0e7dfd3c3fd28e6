// Chooses the words that a model keeps, and numbers them.

import ./options { Dropping, Rules }

pub type Vocabulary { pub readonly words: List<Text>, ids: Map<Text, Size> }
  // A word's id is its position in `words`.
  claim every id, word in @words { @ids.get(word) == id }
  claim every word, id in @ids { id < @words.size and @words[id] == word }
  claim @ids.keys() == @words

// Numbers the words in the order given, skipping any repeats.
pub fn Vocabulary.of(words: [Text]) -> Vocabulary {
  claim if are_distinct(words) { result.words == words }
  claim every word: Text { result.has(word) == words.has(word) }

  var vocabulary = Vocabulary { words: [], ids: Map() }
  for word in words { vocabulary.add(word) }
  vocabulary
}

pub spec fn are_distinct(words: [Text]) -> Bool {
  every later in 0..words.size {
    every earlier in 0..later { words[earlier] != words[later] }
  }
}

// The ids follow from the words, so they needn't be saved.
pub proof fn words_decide_ids(first: Vocabulary, second: Vocabulary) {
  require first.words == second.words
  claim identical(first, second)

  maps_go_by_entries()
}

// The same, for code that runs, which may not rely on how a Map is laid out.
pub proof fn words_decide_lookups(first: Vocabulary, second: Vocabulary, tokens: [Text]) {
  require first.words == second.words
  claim tokens.filter_map(word => first.id_of(word))
    == tokens.filter_map(word => second.id_of(word))
}

fn Vocabulary.add(edit self, word: Str) {
  if @ids.has(word) { return }
  @ids[word] = @words.size
  @words.push(word)
}

pub fn Vocabulary.id_of(self, word: Str) -> Size? {
  claim if result is some(id) {
    id < @words.size and @words[id] == word
  } else {
    not @words.has(word)
  }

  @ids.get(word)
}

pub fn Vocabulary.has(self, word: Str) -> Bool { @ids.has(word) }

// Returns the id of each token's word, leaving out the tokens whose words aren't kept.
pub fn Vocabulary.ids_of(self, tokens: [Text]) -> List<Size> {
  claim result.size == tokens.count(word => @has(word))

  tokens.filter_map(word => @id_of(word))
}

// Returns the words that the rules keep, in the order that they first appear.
pub fn Vocabulary.choose(documents: [List<Text>], rules: Rules) -> Vocabulary {
  claim every word: Text { result.has(word) == is_kept(word, documents, rules) }

  stop_words = Set.of(rules.dropping.stop_words)
  anchored = Set.of(rules.anchors.map(anchor => anchor.word))
  var kept = List<Text>()
  frequencies = document_frequencies(documents)
  for word, frequency in frequencies {
    invariant every other: Text {
      kept.has(other) == (not _rest.has(other) and is_kept(other, documents, rules))
    }

    if stop_words.has(word) { continue }
    if anchored.has(word) or is_in_range(frequency, documents.size, rules.dropping) {
      kept.push(word)
    }
  }

  Vocabulary.of(kept)
}

// A word is only dropped if the rules ask for that, and only a stop word overrules an anchor.
pub spec fn is_kept(word: Text, documents: [List<Text>], rules: Rules) -> Bool {
  frequency = documents.count(tokens => tokens.has(word))
  frequency > 0
    and not rules.dropping.stop_words.has(word)
    and (rules.anchors.any(anchor => anchor.word == word)
      or (frequency >= rules.dropping.min_documents
        and F64(frequency) / F64(documents.size) <= rules.dropping.max_document_share))
}

// Whether a word that's in `frequency` documents is neither too rare nor too common.
fn is_in_range(frequency: Int, document_count: Size, dropping: Dropping) -> Bool {
  // Multiplying the share instead would drop a word that's just at it, as 0.29 * 100 is under 29.
  share = F64(frequency) / F64(document_count)
  frequency >= dropping.min_documents and share <= dropping.max_document_share
}

// Counts the documents that each word is in.
fn document_frequencies(documents: [List<Text>]) -> Map<Text, Int> {
  claim are_frequencies(result, documents)

  var frequencies = Map<Text, Int>()
  for at, document in documents {
    invariant are_frequencies(frequencies, documents[..at])

    spec earlier = frequencies
    words = Set.of(document)
    for word in words {
      invariant every other: Text {
        if words.has(other) and not _rest.has(other) {
          frequencies.get(other) is some(count) and count == (earlier.get(other) else 0) + 1
        } else {
          frequencies.get(other) == earlier.get(other)
        }
      }

      frequencies.increment(word)
    }
  }

  frequencies
}

spec fn are_frequencies(frequencies: Map<Text, Int>, documents: [List<Text>]) -> Bool {
  every word: Text {
    frequency = documents.count(tokens => tokens.has(word))
    if frequencies.get(word) is some(count) {
      count == frequency and count > 0
    } else {
      frequency == 0
    }
  }
}
