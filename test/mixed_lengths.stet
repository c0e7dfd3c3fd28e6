// Flags the topics of a collection whose documents have 10 or 3,000 tokens. It's a script because
// that's too much training for a test.

import random
import topics { Anchor, Model, Options }
import /tests/helpers/shuffling { shuffled }

fn theme(name: Str, word_count: Size, length: Size, edit rng: random.Rng) -> List<List<Text>> {
  List.filled_by(200, _ => List.filled_by(length, _ => "{name}{rng.below(word_count)}"))
}

fn flags(documents: [List<Text>], seed: Int) -> List<Bool> {
  anchors = List.filled_by(3, topic => Anchor { word: ["sea0", "sky0", "soil0"][topic], topic })
  var model = Model.new(documents, Options { topic_count: 3, anchors }, random.new(seed))
  model.train(100)
  model.topics().map(topic => topic.is_incoherent)
}

fn main() {
  for seed in 1..=5 {
    var rng = random.new(seed)
    documents = theme("sea", 20, 10, edit rng)
      + theme("sky", 20, 10, edit rng)
      + theme("soil", 2000, 3000, edit rng)
    if flags(documents, seed)[..2].has(true) { panic("seed {seed}: a sound topic is flagged") }
    if flags(shuffled(documents, edit rng), seed).has(false) {
      panic("seed {seed}: a topic of shuffled text isn't flagged")
    }
  }
}
