// The terms that the claims in topics.stet and proved.stet are written in. No call runs them.

part of topics

// Whether the model has just what these documents and rules call for.
internal spec fn Model.is_of(self, documents: [List<Text>], rules: Rules) -> Bool {
  // It remembers the documents, and the rules for dropping words, for later additions.
  @collection is some(collection)
    and collection.is_of(documents, rules.dropping)
    and @topic_count() == rules.topic_count
    and @document_count() == documents.size
    // It keeps just the words that the rules say to.
    and (every word: Text { @has_word(word) == is_kept(word, documents, rules) })
    // It has every anchor that was asked for, and no other.
    and (every anchor: Anchor {
      rules.anchors.has(anchor) == (@anchor_of(anchor.word) == anchor.topic)
    })
    // Each document holds its own kept words, in order.
    and (every document, tokens in documents {
      @tally.words_in(document) == tokens.filter_map(word => @vocabulary.id_of(word))
    })
}

// The topics of a word's tokens in a document, in order.
spec fn Model.topics_of(self, document: Int, word: Text) -> [Size] {
  id = @vocabulary.id_of(word) else return []
  topics_of(@tally.tokens_in(document), id)
}

internal spec fn Model.after_sweeps(self, sweeps: Int) -> Model? {
  if sweeps <= 0 { return self }
  (try @after_sweeps(sweeps - 1)).swept()
}

// The model after one more sweep. It's optional since a proof can't otherwise rule out a call that
// doesn't return.
fn Model.swept(self) -> Model? {
  var next = copy self
  next.sweep()
  next
}

// What a search promises its caller, about the documents other than `skipped`.
spec fn Model.are_closest(
  self,
  matches: [Match],
  wanted: Blend,
  limit: Int,
  skipped: Size?,
) -> Bool {
  matches.size <= limit
    // Each match is a document that may be returned, with its own distance.
    and (every found in matches {
      found.document < @document_count()
        and found.document != skipped
        and @distance_to(found.document, wanted) == found.distance
    })
    // The closest come first, ties stay in their order, and no document comes twice.
    and (every later in 0..matches.size {
      every earlier in 0..later { search.comes_before(matches[earlier], matches[later]) }
    })
    // A document is only left out if the result is full of ones that come before it.
    and every document in 0..@document_count() {
      if document != skipped and @distance_to(document, wanted) is some(distance) {
        (any found in matches { found.document == document })
          or (matches.size == limit
            and every found in matches { search.comes_before(found, Match { document, distance }) })
      }
    }
}

// The distance that a caller would work out.
fn Model.distance_to(self, document: Size, wanted: Blend) -> Distance? {
  wanted.distance(try @blend(document))
}

// Whether the model has no more counts than `max_counts`, and a generator that works.
internal spec fn Model.is_restorable(self, max_counts: Int) -> Bool {
  (@document_count() + @vocabulary.words.size + 1) * @topic_count() <= max_counts
    and @has_working_generator()
}

spec fn Model.has_working_generator(self) -> Bool { sampler.is_working(@rng) }
