// Documents and bytes for the tests to use.

import codec
import random

pub fn tokens(line: Str) -> List<Text> { line.words().map(word => copy word) }

// Splits a text such as "a b | c" into documents at each bar.
pub fn documents(text: Str) -> List<List<Text>> { text.split('|').map(tokens) }

pub const themes: List<Text> = ["sea", "sky", "soil"]

// Makes 30 documents of 20 tokens, which take the themes in turn. Each theme has 12 words of its
// own, such as sea0 to sea11.
pub fn themed_documents() -> List<List<Text>> {
  var rng = random.new(0)
  List.filled_by(30, document => List.filled_by(20, _ => "{themes[document % 3]}{rng.below(12)}"))
}

// Generated documents have few words, so that they share them.
pub type Word = Size where it < 6

// Turns generated documents into words such as w0 and w5.
pub fn spelled<Number: Shown>(documents: [List<Number>]) -> List<List<Text>> {
  documents.map(words => words.map(word => "w{word}"))
}

pub fn from_hex(lines: Str) -> List<u8> {
  codec.from_hex(lines.replace("\n", "")) else panic("it's valid hex")
}
