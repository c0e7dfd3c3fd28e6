// This is an ordinary module because a script uses it too, and a script can't import a .tests file.

import random

// Deals all the tokens out again at random. Each document keeps its length.
pub fn shuffled(documents: [List<Text>], edit rng: random.Rng) -> List<List<Text>> {
  var tokens = documents.flat_map(words => words)
  rng.shuffle(edit tokens)
  documents.map(words => tokens.split_off(tokens.size - words.size))
}
