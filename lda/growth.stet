// Carries a tally over to a collection that has more documents or anchors, and so other words.

part proofs/growth

import random
import ./joining
import ./sampler { Priors }
import ./tally { Tally, Token, topics_of }
import ./vocabulary { Vocabulary }

// The words that were kept before an addition and after it, and the anchor of each that's kept now.
pub data Words { before: read Vocabulary, after: read Vocabulary, anchors: [Size?] }

spec fn Words.new_id(self, old_id: Int) -> Size? { @after.id_of(try @before.words.get(old_id)) }

spec fn Words.was_kept(self, new_id: Int) -> Bool {
  @after.words.get(new_id) is some(word) and @before.has(word)
}

// Whether a document's old ids and its new ones have the same words that stay, in the same order.
pub spec fn Words.agree(self, old_ids: [Size], new_ids: [Size]) -> Bool {
  old_ids.filter_map(id => @new_id(id)) == new_ids.filter(id => @was_kept(id))
}

// Whether each word that stays has its tokens in the same topics, unless it has a new anchor.
pub spec fn Words.are_unmoved(
  self,
  earlier: [Token],
  later: [Token],
  old_anchors: [Size?],
) -> Bool {
  every old_id, old_anchor in old_anchors {
    if @new_id(old_id) is some(id)
        and id < @anchors.size
        and (@anchors[id] is none or @anchors[id] == old_anchor) {
      topics_of(later, id) == topics_of(earlier, old_id)
    }
  }
}

// Returns a tally of all the documents, which are given as their kept words' new ids. `earlier` has
// the first of them. The tokens are in the order that a new model's would be.
pub fn grown(
  earlier: Tally,
  documents: [List<Size>],
  words: Words,
  priors: Priors,
  edit rng: random.Rng,
) -> Tally {
  proved require earlier.by_document.size <= documents.size
  proved require every document in 0..earlier.by_document.size {
    words.agree(earlier.words_in(document), documents[document])
  }

  claim result.by_topic.size == earlier.by_topic.size and result.by_document.size == documents.size
  claim result.anchors == words.anchors
  claim every document, ids in documents { result.words_in(document) == ids }
  claim every document in 0..earlier.by_document.size {
    words.are_unmoved(earlier.tokens_in(document), result.tokens_in(document), earlier.anchors)
  }

  learned = staying_tokens(earlier, words)
  staying = learned.group_by_document(token => token)
  was_kept = words.after.words.map(word => words.before.has(word))

  var tally = Tally.new(earlier.by_topic.size, documents.size, words.anchors)
  for document, ids in documents {
    invariant every token in tally.tokens { token.document < document }
    invariant every done in 0..document { tally.words_in(done) == documents[done] }
    invariant every done in 0..min(document, staying.size) {
      words.are_unmoved(earlier.tokens_in(done), tally.tokens_in(done), earlier.anchors)
    }

    settled = if document < staying.size {
      settled_topics(ids, staying[document], was_kept, words.anchors)
    } else {
      ids.map(word => words.anchors[word])
    }

    topics = joining.first_topics(learned, priors, ids, settled, edit rng)
    add_document(edit tally, document, ids, topics)
    prove if document < staying.size {
      words.are_unmoved(earlier.tokens_in(document), tally.tokens_in(document), earlier.anchors)
    } by {
      tokens = tally.tokens_in(document)
      filter_same(ids, id => words.was_kept(id), id => is_marked(was_kept, id))
      prove staying[document].map(token => token.word) == ids.filter(id => is_marked(was_kept, id))
      prove every at, token in tokens { token.word == ids[at] and token.topic == topics[at] }
      prove every id in 0..was_kept.size {
        if was_kept[id] { topics_of(tokens, id) == topics_of(staying[document], id) }
      } by {
        topics_are_taken_in_turn(tokens, staying[document], was_kept, id)
      }
    }
  }

  tally
}

// Keeps the tokens whose words are still kept, under their new ids. Only an anchor moves one.
fn staying_tokens(earlier: Tally, words: Words) -> Tally {
  claim result.by_document.size == earlier.by_document.size
  claim every document in 0..earlier.by_document.size {
    result.words_in(document) == earlier.words_in(document).filter_map(id => words.new_id(id))
      and words.are_unmoved(
        earlier.tokens_in(document),
        result.tokens_in(document),
        earlier.anchors,
      )
  }

  new_ids = words.before.words.map(word => words.after.id_of(word))
  var tally = Tally.new(earlier.by_topic.size, earlier.by_document.size, words.anchors)
  for at, token in earlier.tokens {
    invariant every document in 0..earlier.by_document.size {
      done = earlier.tokens[..at].filter(each => each.document == document)
      tally.words_in(document) == done.map(each => each.word).filter_map(id => words.new_id(id))
        and words.are_unmoved(done, tally.tokens_in(document), earlier.anchors)
    }

    word = new_ids[token.word] else continue
    tally.add(Token { ..token, word, topic: words.anchors[word] else token.topic })
  }

  tally
}

// For each of an earlier document's words, returns its token's topic if it stays or is anchored.
fn settled_topics(
  ids: [Size],
  staying: [Token],
  was_kept: [Bool],
  anchors: [Size?],
) -> List<Size?> {
  claim result.size == ids.size
  claim every at, word in ids {
    if is_marked(was_kept, word) {
      result[at] is some(topic) and topic_in_turn(ids, at, staying, was_kept) == topic
    }
  }

  var topics = List<Size?>(), next = 0
  for done, word in ids {
    // Each word that was kept takes the next of the tokens that stay.
    invariant next == ids[..done].count(id => is_marked(was_kept, id))

    if was_kept[word] {
      topics.push(staying[next].topic)
      next += 1
    } else {
      topics.push(anchors[word])
    }
  }

  topics
}

spec fn is_marked(marks: [Bool], id: Int) -> Bool { 0 <= id < marks.size and marks[id] }

// The topic of the token of `staying` whose turn it is at a position of the document.
spec fn topic_in_turn(ids: [Size], at: Int, staying: [Token], was_kept: [Bool]) -> Size? {
  require 0 <= at <= ids.size

  staying.get(ids[..at].count(id => is_marked(was_kept, id)))?.topic
}

fn add_document(edit tally: Tally, document: Size, ids: [Size], topics: [Size]) {
  require topics.size == ids.size
  proved require every token in tally.tokens { token.document < document }
  claim every token in tally.tokens { token.document <= document }
  claim every other in 0..document { tally.tokens_in(other) == (old tally).tokens_in(other) }
  claim tally.words_in(document) == ids
  claim tally.topics_in(document) == topics

  for at, word in ids {
    invariant tally.words_in(document) == ids[..at]
    invariant tally.topics_in(document) == topics[..at]

    tally.add(Token { document, word, topic: topics[at] })
  }
}
