// Carries a tally over to a collection that has more documents or anchors, and so other words.

import random
import ./joining
import ./sampler { Priors }
import ./tally { Tally, Token }
import ./vocabulary { Vocabulary }

// The words that were kept before an addition and after it, and the anchor of each that's kept now.
pub data Words { before: read Vocabulary, after: read Vocabulary, anchors: [Size?] }

// Returns a tally of all the documents, which are given as their kept words' new ids. `earlier` has
// the first of them. The tokens are in the order that a new model's would be.
pub fn grown(
  earlier: Tally,
  documents: [List<Size>],
  words: Words,
  priors: Priors,
  edit rng: random.Rng,
) -> Tally {
  claim result.by_topic.size == earlier.by_topic.size and result.by_document.size == documents.size
  claim result.anchors == words.anchors
  claim every document, ids in documents { result.words_in(document) == ids }

  learned = staying_tokens(earlier, words)
  staying = learned.tokens_by_document()
  was_kept = words.after.words.map(word => words.before.has(word))

  var tally = Tally.new(earlier.by_topic.size, documents.size, words.anchors)
  for document, ids in documents {
    invariant every token in tally.tokens { token.document < document }
    invariant every done in 0..document { tally.words_in(done) == documents[done] }

    settled = if document < staying.size {
      settled_topics(ids, staying[document], was_kept, words.anchors)
    } else {
      ids.map(word => words.anchors[word])
    }

    topics = joining.first_topics(learned, priors, ids, settled, edit rng)
    add_document(edit tally, document, ids, topics)
  }

  tally
}

// Keeps the tokens whose words are still kept, under their new ids. Only an anchor moves one.
fn staying_tokens(earlier: Tally, words: Words) -> Tally {
  new_ids = words.before.words.map(word => words.after.id_of(word))
  var tally = Tally.new(earlier.by_topic.size, earlier.by_document.size, words.anchors)
  for token in earlier.tokens {
    word = new_ids[token.word] else continue
    tally.add(Token { ..token, word, topic: words.anchors[word] else token.topic })
  }

  tally
}

// For each of an earlier document's words, returns its token's topic if it stays or is anchored.
fn settled_topics(
  ids: [Size],
  staying: [Token],
  was_kept: [Bool],
  anchors: [Size?],
) -> List<Size?> {
  var topics = List<Size?>(), next = 0
  for word in ids {
    if was_kept[word] {
      topics.push(staying[next].topic)
      next += 1
    } else {
      topics.push(anchors[word])
    }
  }

  topics
}

fn add_document(edit tally: Tally, document: Size, ids: [Size], topics: [Size]) {
  require topics.size == ids.size
  proved require every token in tally.tokens { token.document < document }
  claim every token in tally.tokens { token.document <= document }
  claim every other in 0..document { tally.tokens_in(other) == (old tally).tokens_in(other) }
  claim tally.words_in(document) == ids
  claim tally.topics_in(document) == topics

  for at, word in ids {
    invariant every token in tally.tokens { token.document <= document }
    invariant every other in 0..document { tally.tokens_in(other) == (old tally).tokens_in(other) }
    invariant tally.words_in(document) == ids[..at]
    invariant tally.topics_in(document) == topics[..at]

    tally.add(Token { document, word, topic: topics[at] })
  }
}
