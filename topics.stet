// Discovers the topics that documents share, by latent Dirichlet allocation.
//
// A document is a list of tokens, and is known by its position among those that the model has been
// given. Topics are numbered from 0.

pub module

part terms, proofs/topics

import random
import system
import ./lda/anchors as anchor_rules
import ./lda/blend as blends
import ./lda/coherence
import ./lda/collection { Collection, explains_alike, keeps_same_tokens, keeps_same_words }
import ./lda/growth
import ./lda/options as settings { Input, Rules }
import ./lda/placing
import ./lda/ranking
import ./lda/sampler { Priors }
import ./lda/search
import ./lda/snapshot as snapshots { SavedRun, Snapshot }
import ./lda/start
import ./lda/tally {
  Tally, are_merged, same_corpus_has_same_words, tokens_decide_counts, topics_of,
}
import ./lda/vocabulary { Vocabulary, is_kept, words_decide_ids }

pub type Anchor = settings.Anchor
pub type BadAnchor = anchor_rules.BadAnchor
pub type Blend = blends.Blend
pub type Distance = blends.Distance
pub type Match = search.Match
pub type Options = settings.Options
pub type Prior = settings.Prior
pub type RestoreError = snapshots.RestoreError
pub type Share = settings.Share
pub type TopicCount = settings.TopicCount

// How often a topic's ten leading words share a document. It's -1 if they never do, and 0 if they
// do as often as by chance, given the documents' lengths. Words that are never apart score up to 1.
pub type Coherence = F64 where -1.0 <= it <= 1.0

// This is above 0 because training gathers words that meet by luck. In 4,000 real documents whose
// words had been shuffled, topics scored up to 0.02.
pub const default_min_coherence: Coherence = 0.05

// A word, with the number of its tokens that are in a topic.
pub data TopicWord { word: Text, count: Size }

pub data Topic {
  token_count: Size,
  // The most distinctive come first.
  words: List<TopicWord>,
  // This is none if the topic has fewer than two words.
  coherence: Coherence?,
  is_incoherent: Bool,
}

// Why a run from a release that had no `add` refuses every addition.
pub data SavedByEarlierRelease {}

SavedByEarlierRelease is Shown {
  fn text(self) -> Text {
    "can't add to this model: an earlier release saved it, without its options and dropped words"
  }
}

// Why a merge is refused. `anchored` has one of the anchors that hold a word in the first topic.
pub type BadMerge = no_such_topic(Int) | anchored(Anchor)

BadMerge is Shown {
  fn text(self) -> Text {
    match self {
      :no_such_topic(number) => "can't merge with topic {number}: there's no such topic"
      :anchored(anchor) =>
        "can't merge topic {anchor.topic} into another: \"{anchor.word}\" is anchored to it"
    }
  }
}

pub type Model {
  vocabulary: Vocabulary,
  tally: Tally,
  priors: Priors,
  rng: random.Rng,
  // This is none if the run is from a release that had no `add`.
  collection: Collection?,
  // How many sweeps it has been trained for. It stops at the largest Size, which no run could
  // reach, but forged bytes can claim.
  pub readonly sweeps: Size,
}
  claim @tally.by_word.size == @vocabulary.words.size
  claim @tally.by_topic.size >= 1
  claim if @collection is some(collection) { collection.explains(@vocabulary, @tally) }

// Makes a model that isn't trained yet. It keeps `rng`, and takes all its random numbers from that.
pub fn Model.new(documents: [List<Text>], options: Options, take rng: random.Rng) -> Model
    fails BadAnchor {
  // It only fails for an anchor that can't be kept.
  claim succeeds == Rules.of(options).has_sound_anchors(documents)

  // It has just the topics, documents, words, tokens and anchors that were asked for.
  claim if succeeds { result.is_of(documents, Rules.of(options)) }

  // Every token of a word that's kept is counted.
  claim if succeeds {
    result.token_count() == documents.sum(tokens => tokens.count(word => result.has_word(word)))
  }

  // No options can ask for more topics than this, each of which takes memory.
  claim if succeeds { result.topic_count() <= 10_000 }

  // The model has the caller's priors.
  claim if succeeds {
    result.priors.alpha == options.alpha and result.priors.beta == options.beta
  }

  rules = Rules.of(options)
  vocabulary = Vocabulary.choose(documents, rules)
  anchored = anchor_rules.by_word(vocabulary, rules)
  tally = start.first_tally(documents, vocabulary, anchored, options.topic_count, edit rng)
  priors = Priors { alpha: options.alpha, beta: options.beta }
  collection = Collection.of(documents, rules.dropping)
  proof keeps_same_tokens(collection, documents, rules.dropping, vocabulary)
  Model { vocabulary, tally, priors, rng, collection, sweeps: 0 }
}

// Adds a batch of documents and anchors, and returns the number of its first document. The model's
// options then apply to the whole collection, which may keep or drop words of earlier documents.
// A token that stays is only moved by an anchor, and a batch that's refused changes nothing.
//
// An anchor that's added after training doesn't draw its theme. Anchor late words to the topic that
// already has their theme, or else make a new model.
//
// Each call goes over the whole collection, so add many documents at once if you can.
pub fn Model.add(edit self, documents: [List<Text>] = [], anchors: [Anchor] = []) -> Size
    fails BadAnchor | SavedByEarlierRelease {
  claim if fails or (documents.is_empty() and anchors.is_empty()) { identical(self, old self) }
  claim (fails SavedByEarlierRelease) == (old @collection is none)
  claim if succeeds {
    result == (old self).document_count() and @document_count() == result + documents.size
  }

  claim @sweeps == old @sweeps and identical(@priors, old @priors)
  claim @topic_count() == (old self).topic_count()

  // It fails just if a new model of everything would, and otherwise keeps what that would.
  claim every before: Input {
    every after: Input {
      if (old self).is_of(before.documents, before.rules)
          and after.follows(before, documents, anchors) {
        succeeds == after.rules.has_sound_anchors(after.documents)
          and if succeeds { @is_of(after.documents, after.rules) }
      }
    }
  }

  // No token that stays is moved, unless the batch anchors its word.
  claim every word: Text {
    if (old self).has_word(word)
        and @has_word(word)
        and not anchors.any(anchor => anchor.word == word) {
      every document in 0..(old self).document_count() {
        @topics_of(document, word) == (old self).topics_of(document, word)
      }
    }
  }

  var collection = @collection else fail SavedByEarlierRelease {}
  first = @document_count()
  if documents.is_empty() and anchors.is_empty() { return first }

  rules = Rules {
    topic_count: @topic_count(),
    // The old ones come first, so that a clash is blamed on a new one.
    anchors: @anchors() + anchors,
    dropping: collection.dropping(),
  }

  collection.add(documents)
  whole = collection.spelled()
  vocabulary = Vocabulary.choose(whole, rules)
  proof chooses_as_from_all_input(self, documents, anchors, collection, whole, rules, vocabulary)
  anchored = anchor_rules.by_word(vocabulary, rules)

  // Nothing can be refused from here on.
  words = growth.Words { before: @vocabulary, after: vocabulary, anchors: anchored }
  ids = collection.kept_ids(vocabulary)
  proof earlier_documents_line_up(self, collection, words, ids)
  proof only_batch_brings_anchors(self, anchors, rules, vocabulary, anchored)
  @tally = growth.grown(@tally, ids, words, @priors, edit @rng)
  @vocabulary = vocabulary
  @collection = collection
  first
}

fn Model.anchors(self) -> List<Anchor> {
  claim every anchor: Anchor {
    result.has(anchor) == (@anchor_of(anchor.word) == anchor.topic)
  }

  @vocabulary.words.filter_map(word => @anchor_of(word).map(topic => Anchor { word, topic }))
}

// Moves every token of topic `from` to topic `into`. Every topic keeps its number, and `from` is
// left empty until training or an addition fills it again. An anchored word never leaves its topic,
// so a topic that has one can't be merged into another. A merge that's refused changes nothing.
//
// The numbers are Ints so that a negative one is refused too, where a Size would panic.
pub fn Model.merge(edit self, from: Int, into: Int) fails BadMerge {
  // It's only refused for a topic that doesn't exist, or to keep an anchored word in its topic.
  claim succeeds
    == (0 <= from < @topic_count()
      and 0 <= into < @topic_count()
      and (from == into or every word in @vocabulary.words { @anchor_of(word) != from }))
  claim if fails or from == into { identical(self, old self) }

  // It changes nothing but the tokens' topics, so it uses no random numbers and counts no sweep.
  claim identical(self, Model { ..old self, tally: @tally }) and @tally.has_same_corpus(old @tally)
  claim every input: Input {
    if (old self).is_of(input.documents, input.rules) { @is_of(input.documents, input.rules) }
  }

  // The first topic's tokens go to the second, and no other token moves.
  claim every at, token in old @tally.tokens {
    @tally.tokens[at].topic == if succeeds and token.topic == from { into } else { token.topic }
  }

  // So the counts are summed overall, for each word and for each document.
  claim if succeeds and from != into {
    are_merged((old self).counts(), @counts(), from, into)
      and (every word in @vocabulary.words {
        (old self).counts_of_word(word) is some(before)
          and @counts_of_word(word) is some(after)
          and are_merged(before, after, from, into)
      })
      and every document in 0..@document_count() {
        are_merged(
          (old self).counts_of_document(document),
          @counts_of_document(document),
          from,
          into,
        )
      }
  }

  for number in [from, into] {
    if not (0 <= number < @topic_count()) { fail :no_such_topic(number) }
  }

  if from == into { return }
  if @anchors().first_where(anchor => anchor.topic == from) is some(anchor) {
    fail :anchored(anchor)
  }

  @tally.merge(from, into)
  proof same_corpus_has_same_words(@tally, old @tally)
}

// Draws a new topic for every token that isn't anchored, `sweeps` times over. A few hundred sweeps
// are usually enough, and it makes no difference how they're split among calls.
pub fn Model.train(edit self, sweeps: Size) {
  claim @sweeps == min(old @sweeps + sweeps, Size.largest())

  // Training doesn't add, drop or change a token, a word or an anchor.
  claim @tally.has_same_corpus(old @tally) and identical(@vocabulary, old @vocabulary)
  claim every input: Input {
    if (old self).is_of(input.documents, input.rules) { @is_of(input.documents, input.rules) }
  }

  // Every sweep uses the model's own priors, and they stay as they are.
  claim before sampler.sweep(_, priors, _) { identical(priors, old @priors) }
  claim identical(@priors, old @priors)

  // A model that could be restored still can be.
  claim if (old self).has_working_generator() { @has_working_generator() }

  // The outcome depends only on the model and the number of sweeps. See proved.stet.
  claim identical((old self).after_sweeps(sweeps), self)

  for done in 0..sweeps {
    invariant identical((old self).after_sweeps(done), self)

    @sweep()
  }
}

fn Model.sweep(edit self) {
  sampler.sweep(edit @tally, @priors, edit @rng)
  proof same_corpus_has_same_words(@tally, old @tally)
  if @sweeps < Size.largest() { @sweeps += 1 }
}

pub fn Model.topic_count(self) -> Size { @tally.by_topic.size }
pub fn Model.document_count(self) -> Size { @tally.by_document.size }

// The number of tokens that were kept.
pub fn Model.token_count(self) -> Size { @tally.tokens.size }

// Whether the word was in the documents, and was kept.
pub fn Model.has_word(self, word: Str) -> Bool { @vocabulary.has(word) }

// The topic that a word is anchored to, if any.
pub fn Model.anchor_of(self, word: Str) -> Size? { @tally.anchors[try @vocabulary.id_of(word)] }

// How many tokens each topic has.
pub fn Model.counts(self) -> [Size] {
  // The topics' counts add up to exactly the number of tokens kept.
  claim result.size == @topic_count() and result.sum() == @token_count()
  claim every topic, count in result { count == @tally.tokens.count(token => token.topic == topic) }

  @tally.by_topic
}

// How many of a word's tokens each topic has, or none if the word wasn't kept.
pub fn Model.counts_of_word(self, word: Str) -> [Size]? {
  claim (result is not none) == @has_word(word)
  claim if result is some(counts) and @vocabulary.id_of(word) is some(id) {
    counts.size == @topic_count() and every topic, count in counts {
      count == @tally.tokens.count(token => token.word == id and token.topic == topic)
    }
  }

  // An anchored word has no token in any other topic.
  claim if result is some(counts) and @anchor_of(word) is some(anchor) {
    every topic, count in counts { topic == anchor or count == 0 }
  }

  @tally.by_word[try @vocabulary.id_of(word)]
}

// How many of a document's tokens each topic has.
pub fn Model.counts_of_document(self, document: Size) -> [Size] {
  require document < @document_count()
  claim result.size == @topic_count()
  claim every topic, count in result {
    count == @tally.tokens.count(token => token.document == document and token.topic == topic)
  }

  @tally.by_document[document]
}

// Describes each topic, with up to `word_limit` of its words. A topic is flagged as incoherent if
// its coherence is under `min_coherence`, or if it has too few words to have one.
pub fn Model.topics(
  self,
  word_limit: Size = 10,
  min_coherence: Coherence = default_min_coherence,
) -> List<Topic> {
  claim terminates

  // Each topic is described with its own count, so these add up to the number of tokens kept too.
  claim result.size == @topic_count()
  claim every number, topic in result { topic.token_count == @counts()[number] }

  // The flag goes by the caller's threshold, and by the coherence that's shown beside it.
  claim every topic in result {
    topic.is_incoherent == if topic.coherence is some(score) { score < min_coherence } else { true }
  }

  scores = coherence.by_topic(@tally)
  List.filled_by(@topic_count(), topic => Topic {
    token_count: @tally.by_topic[topic],
    words: @topic_words(topic, word_limit),
    coherence: scores[topic],
    is_incoherent: not (scores[topic] is some(score) and score >= min_coherence),
  })
}

fn Model.topic_words(self, topic: Size, limit: Size) -> List<TopicWord> {
  ranking.distinctive(@tally, topic, limit)
    .map(word => TopicWord { word: @vocabulary.words[word], count: @tally.by_word[word][topic] })
}

// A document's blend of topics, or none if it has no token that was kept.
pub fn Model.blend(self, document: Size) -> Blend? {
  require document < @document_count()

  search.blend_of(@tally, document)
}

// Returns the blend of a new document, without adding it to the model. It ignores the words that
// the model doesn't have, and returns none if that's all of them.
pub fn Model.place(self, tokens: [Text]) -> Blend? {
  claim (result is not none) == tokens.any(word => @has_word(word))

  placing.blend_of(@tally, @priors, @vocabulary.ids_of(tokens))
}

// Returns up to `limit` documents whose blends are closest to `blend`, the closest first. Documents
// that tie stay in their order, and one that has no blend is never returned.
pub fn Model.search(self, blend: Blend, limit: Size = 10) -> List<Match> {
  require blend.shares.size == @topic_count()
  claim @are_closest(result, blend, limit, skipped: none)

  search.closest(@tally, blend, limit, skipped: none)
}

// Searches the other documents for a document's blend. It finds nothing if that has no blend.
pub fn Model.similar_to(self, document: Size, limit: Size = 10) -> List<Match> {
  require document < @document_count()
  claim if @blend(document) is some(blend) {
    @are_closest(result, blend, limit, skipped: document)
  } else {
    result.is_empty()
  }

  blend = @blend(document) else return []
  search.closest(@tally, blend, limit, skipped: document)
}

// Returns the whole run as bytes, including its place in the random numbers, and the words that
// were dropped as rare or common.
pub fn Model.save(self) -> List<u8> {
  claim @saved_run().is_saved_as(result)

  @saved_run().encode()
}

internal fn Model.saved_run(self) -> SavedRun {
  SavedRun { snapshot: @snapshot(), collection: copy @collection }
}

fn Model.snapshot(self) -> Snapshot {
  Snapshot {
    topic_count: @topic_count(),
    document_count: @document_count(),
    words: copy @vocabulary.words,
    anchors: copy @tally.anchors,
    tokens: copy @tally.tokens,
    priors: @priors,
    rng: @rng.stand_in(),
    sweeps: @sweeps,
  }
}

// Returns the model that was saved, which goes on training just as the original would have.
//
// A model has an 8-byte count for each topic of each word and each document, and a few bytes can
// ask for any number of those. So pass `max_counts` if the bytes come from someone that you don't
// trust. Allow 40 bytes a count, which is what a model of one topic takes.
pub fn Model.restore(saved: [u8], max_counts: Size = system.default_decode_limit) -> Model
    fails RestoreError {
  // What a model saved is accepted, and gives a model that would save the same. See proved.stet.
  claim every original: Model {
    if original.saved_run().is_saved_as(saved) {
      succeeds == original.is_restorable(max_counts)
        and if succeeds { identical(result.saved_run(), original.saved_run()) }
    }
  }

  SavedRun { snapshot, collection } = SavedRun.decode(saved, max_counts)
  vocabulary = snapshot.vocabulary()
  tally = snapshot.tally()
  if collection is some(whole) {
    prove every original: Model {
      if original.saved_run().is_saved_as(saved) { whole.explains(vocabulary, tally) }
    } by {
      explains_alike(whole, original.vocabulary, vocabulary, tally)
    }

    if not whole.matches(vocabulary, tally) { fail :damaged }
  }

  Model {
    vocabulary,
    tally,
    priors: snapshot.priors,
    rng: snapshot.generator(),
    collection,
    sweeps: snapshot.sweeps,
  }
}
