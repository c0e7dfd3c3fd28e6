// Says which topics should be flagged from how their documents were made, and not from the formula.

import random
import topics { Anchor, Model, Options, Topic }
import /tests/helpers/shuffling { shuffled }

type ThemeCount = Size where 2 <= it <= 4
type LongCount = Size where it <= 100
type LongLength = Size where 10 <= it <= 400

// Makes 100 short documents for each theme, and some long ones whose words are in no theme.
fn themed(themes: Size, long: (Size, Size), edit rng: random.Rng) -> List<List<Text>> {
  (count, length) = long
  short = List.filled_by(100 * themes, document => {
    List.filled_by(8 + rng.below(5), _ => "t{document % themes}w{rng.below(12)}")
  })

  short + List.filled_by(count, _ => List.filled_by(length, _ => "other{rng.below(length)}"))
}

// Anchors every word, so that topic t has just theme t's words, and the last has all the others.
fn topics_of(documents: [List<Text>], themes: Size) -> List<Topic> {
  anchors = Set.of(documents.flat_map(tokens => tokens))
    .map(word => Anchor { word, topic: if word.starts_with("t") { word[1] - '0' } else { themes } })

  Model.new(documents, Options { topic_count: themes + 1, anchors }, random.new(1)).topics()
}

test "a sound topic isn't flagged, however many long documents of other words there are" (
  themes: ThemeCount,
  long: (LongCount, LongLength),
  seed: u8,
) {
  var rng = random.new(seed)
  for topic in topics_of(themed(themes, long, edit rng), themes)[..themes] {
    expect not topic.is_incoherent
  }
}

test "shuffled text is flagged, however many long documents there are" (
  themes: ThemeCount,
  long: (LongCount, LongLength),
  seed: u8,
) {
  var rng = random.new(seed)
  documents = themed(themes, long, edit rng)
  for topic in topics_of(shuffled(documents, edit rng), themes) {
    // Rare words meet only a few times, so luck can take them over the threshold.
    expect topic.is_incoherent or topic.words.any(entry => entry.count < 20)
  }
}
