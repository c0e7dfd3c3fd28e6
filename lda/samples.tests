// Documents for the other tests to use.

import random

pub fn tokens(line: Str) -> List<Text> { line.words().map(word => copy word) }

// Splits a text such as "a b | c" into documents at each bar.
pub fn documents(text: Str) -> List<List<Text>> { text.split('|').map(tokens) }

pub const themes: List<Text> = ["sea", "sky", "soil"]

// Makes 30 documents of 20 tokens, which take the themes in turn. Each theme has 12 words of its
// own, such as sea0 to sea11.
pub fn themed_documents() -> List<List<Text>> {
  var rng = random.new(0)
  List.filled_by(30, document => List.filled_by(20, _ => "{themes[document % 3]}{rng.below(12)}"))
}
