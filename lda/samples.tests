// Documents for the other tests to use.

pub fn tokens(line: Str) -> List<Text> { line.words().map(word => copy word) }

// Splits a text such as "a b | c" into documents at each bar.
pub fn documents(text: Str) -> List<List<Text>> { text.split('|').map(tokens) }
