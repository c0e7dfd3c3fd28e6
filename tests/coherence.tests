// A topic's coherence, and the flag on an incoherent one. test/mixed_lengths.stet tries the flag on
// a collection that's too large for a test.

import random
import topics { Anchor, Coherence, Model, Options, Topic, default_min_coherence }
import ./helpers/models { FewTopics, generated, is_near, trained }
import ./helpers/plain_coherence { PlainFit, mean_score, textbook_score }
import ./helpers/samples { Word }
import ./helpers/shuffling { shuffled }

// With only one topic, it has every word.
fn only_topic(text: Str, min_coherence: Coherence = default_min_coherence) -> Topic {
  model = Model.new(samples.documents(text), Options { topic_count: 1 }, random.new(1))
  model.topics(min_coherence: min_coherence)[0]
}

test "coherence runs from words that never meet to words that are never apart" {
  expect only_topic("a | b").coherence == -1.0
  expect is_near(only_topic("a b | a").coherence, 0.0)
  expect only_topic("a b | a b").coherence == 0.0
  model =
    trained(samples.documents("a b a b | c d c d | a b a b | c d c d"), Options { topic_count: 2 })
  expect model.topics().all(topic => topic.coherence == 1.0 and not topic.is_incoherent)
}

test "each pair of words is weighted by their counts" {
  // The pairs a-b and c-d score 1, with weights of 2 and 1. The rest score -1, and weigh 6 in all.
  expect is_near(only_topic("a a b | c d").coherence, (3.0 - 6.0) / 9.0)
}

test "a pair's score is its normalized pointwise mutual information" {
  // Each pair meets in one document of three, where chance would give 4 / 3.
  expect is_near(only_topic("a b | a c | b c").coherence, F64(0.75).ln() / F64(3.0).ln())
}

test "empty documents don't make a topic coherent" {
  expect only_topic("a b | a | | | |").coherence == only_topic("a b | a").coherence
}

test "coherence doesn't depend on how many words are listed" (
  words: List<List<Word>>,
  topic_count: FewTopics,
  seed: u8,
) {
  model = generated(words, topic_count, seed)
  expect model.topics(word_limit: 0).map(topic => topic.coherence)
    == model.topics().map(topic => topic.coherence)
}

// Makes documents of very different lengths, some of them empty, from 40 words of very different
// frequencies. No word is in all of them and none has every word, so finite weights can fit.
fn uneven_documents(edit rng: random.Rng) -> List<List<Text>> {
  List.filled_by(30, document => {
    List.filled_by([0, 2, 3, 5, 12, 50][document % 6], _ => "w{rng.below(1 + rng.below(40))}")
  })
}

fn briefly_trained_topics(documents: [List<Text>], take rng: random.Rng) -> List<Topic> {
  var model = Model.new(documents, Options { topic_count: 3 }, rng)
  model.train(5)

  // Each topic has an eleventh word, which mustn't count.
  expect model.topics(word_limit: 11).all(topic => topic.words.size == 11)
  model.topics(word_limit: 10)
}

test "coherence is the plain version's score of a topic's ten leading words" {
  var rng = random.new(each(0..4))
  documents = uneven_documents(edit rng)
  fitted = PlainFit.of(documents, rounds: 5)
  for topic in briefly_trained_topics(documents, rng) {
    expect topic.coherence is some(score) and (score - fitted.coherence(topic.words)).abs() < 1e-9
  }
}

test "fitting the baseline for far longer would barely move a score" {
  var rng = random.new(each(0..2))
  documents = uneven_documents(edit rng)
  fitted = PlainFit.of(documents, rounds: 30)
  for topic in briefly_trained_topics(documents, rng) {
    expect topic.coherence is some(score) and (score - fitted.coherence(topic.words)).abs() < 1e-4
  }
}

test "where documents have equally many different words, the score is the textbook's" {
  var rng = random.new(each(0..4))
  var words = List.filled_by(60, word => "w{word}")
  documents = List.filled_by(30, document => {
    rng.shuffle(edit words[..if document % 2 == 0 { 20 } else { 60 }])
    words[..12] + List.filled(document % 7, words[0])
  })

  sets = documents.map(tokens => Set.of(tokens))
  for topic in briefly_trained_topics(documents, rng) {
    expected = mean_score(topic.words, (first, second) => textbook_score(sets, first, second))
    expect topic.coherence is some(score) and (score - expected).abs() < 1e-9
  }
}

test "a topic is flagged if it's under the least coherence, or has too few words to tell" {
  expect default_min_coherence == 0.05 and only_topic("a b | a").is_incoherent
  expect not only_topic("a b | a", min_coherence: 0.0).is_incoherent
  topic = only_topic(each("", "a a | a"), min_coherence: -1.0)
  expect topic.is_incoherent and topic.coherence is none
}

test "the topics of real themes aren't flagged, and those of random words are" {
  expect trained(samples.themed_documents()).topics().all(topic => not topic.is_incoherent)
  var rng = random.new(0)
  noise = List.filled_by(100, _ => List.filled_by(20, _ => "w{rng.below(60)}"))
  expect trained(noise).topics().all(topic => topic.is_incoherent)
}

test "long documents don't make random words coherent" {
  var rng = random.new(0)
  noise = List.filled_by(200, document => {
    List.filled_by(if document % 10 == 0 { 100 } else { 4 }, _ => "w{rng.below(60)}")
  })

  expect trained(noise).topics().all(topic => topic.is_incoherent)
}

// The tests below say which topics should be flagged from how their documents were made, and not
// from the formula.

type ThemeCount = Size where 2 <= it <= 4
type LongCount = Size where it <= 100
type LongLength = Size where 10 <= it <= 400

// Makes 100 short documents for each theme, and some long ones whose words are in no theme.
fn themes_beside_long_documents(
  themes: Size,
  long: (Size, Size),
  edit rng: random.Rng,
) -> List<List<Text>> {
  (count, length) = long
  short = List.filled_by(100 * themes, document => {
    List.filled_by(8 + rng.below(5), _ => "t{document % themes}w{rng.below(12)}")
  })

  short + List.filled_by(count, _ => List.filled_by(length, _ => "other{rng.below(length)}"))
}

// Anchors every word, so that topic t has just theme t's words, and the last has all the others.
fn anchored_topics(documents: [List<Text>], themes: Size) -> List<Topic> {
  anchors = Set.of(documents.flat_map(tokens => tokens))
    .map(word => Anchor { word, topic: if word.starts_with("t") { word[1] - '0' } else { themes } })

  Model.new(documents, Options { topic_count: themes + 1, anchors }, random.new(1)).topics()
}

test "a sound topic isn't flagged, however many long documents of other words there are" (
  themes: ThemeCount,
  long: (LongCount, LongLength),
  seed: u8,
) {
  var rng = random.new(seed)
  for topic in anchored_topics(
    themes_beside_long_documents(themes, long, edit rng),
    themes,
  )[..themes] {
    expect not topic.is_incoherent
  }
}

test "shuffled text is flagged, however many long documents there are" (
  themes: ThemeCount,
  long: (LongCount, LongLength),
  seed: u8,
) {
  var rng = random.new(seed)
  documents = themes_beside_long_documents(themes, long, edit rng)
  for topic in anchored_topics(shuffled(documents, edit rng), themes) {
    // Rare words meet only a few times, so luck can take them over the threshold.
    expect topic.is_incoherent or topic.words.any(entry => entry.count < 20)
  }
}
