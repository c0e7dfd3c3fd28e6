// Holds the topic of every token, and the counts that follow from those. Only this module can
// change them, so its claims hold whatever topics a sampler proposes.

// One occurrence of a word in a document, and the topic that it's in for now.
pub data Token { document: Size, word: Size, topic: Size }

// The topics of those tokens that are of one word, in order.
pub spec fn topics_of(tokens: [Token], word: Int) -> [Size] {
  tokens.filter(token => token.word == word).map(token => token.topic)
}

pub type Tally {
  // For each word, the topic that it's anchored to, if any.
  pub readonly anchors: List<Size?>,
  pub readonly tokens: List<Token>,
  // How many tokens each topic has: in all, of each word, and in each document.
  pub readonly by_topic: List<Size>,
  pub readonly by_word: List<List<Size>>,
  pub readonly by_document: List<List<Size>>,
}
  claim @anchors.size == @by_word.size
  claim every row in @by_word { row.size == @by_topic.size }
  claim every row in @by_document { row.size == @by_topic.size }
  claim every token in @tokens {
    token.document < @by_document.size
      and token.word < @by_word.size
      and token.topic < @by_topic.size
  }
  claim every anchor in @anchors {
    if anchor is some(topic) { topic < @by_topic.size }
  }
  // Every token of an anchored word is in that word's topic.
  claim every token in @tokens {
    if @anchors[token.word] is some(topic) { token.topic == topic }
  }
  // The topics' counts add up to the number of tokens.
  claim @by_topic.sum() == @tokens.size
  // Each count is what a recount of the tokens would give.
  claim every topic, count in @by_topic { count == @tokens.count(token => token.topic == topic) }
  claim every word, row in @by_word {
    every topic, count in row {
      count == @tokens.count(token => token.word == word and token.topic == topic)
    }
  }
  claim every document, row in @by_document {
    every topic, count in row {
      count == @tokens.count(token => token.document == document and token.topic == topic)
    }
  }

pub fn Tally.new(topic_count: Size, document_count: Size, take anchors: List<Size?>) -> Tally {
  require anchors.all(anchor => not (anchor is some(topic) and topic >= topic_count))
  claim result.tokens.is_empty() and result.anchors == old anchors
  claim result.by_topic.size == topic_count and result.by_document.size == document_count

  zeros = List.filled(topic_count, Size(0))
  Tally {
    by_word: List.filled(anchors.size, zeros),
    by_document: List.filled(document_count, zeros),
    by_topic: zeros,
    anchors,
    tokens: [],
  }
}

// Whether the token's document, word and topic exist, and its word may be in that topic.
pub fn Tally.admits(self, token: Token) -> Bool {
  token.document < @by_document.size
    and token.word < @by_word.size
    and token.topic < @by_topic.size
    and (@anchors[token.word] else token.topic) == token.topic
}

pub fn Tally.add(edit self, token: Token) {
  require @admits(token)
  claim @tokens == old @tokens + [token]

  @tokens.push(token)
  @by_topic[token.topic] += 1
  @by_word[token.word][token.topic] += 1
  @by_document[token.document][token.topic] += 1
}

// For each document, the part that's wanted of each of its tokens, in order. Grouping whole tokens
// takes three times the memory, where a caller only needs their words.
pub fn Tally.group_by_document<Part: Plain>(
  self,
  part_of: pure fn(Token) -> Part,
) -> List<List<Part>> {
  claim result.size == @by_document.size
  claim every document, group in result { identical(group, @tokens_in(document).map(part_of)) }

  var groups = List.filled(@by_document.size, List<Part>())
  for at, token in @tokens {
    invariant every document, group in groups {
      identical(group, @tokens[..at].filter(each => each.document == document).map(part_of))
    }

    groups[token.document].push(part_of(token))
  }

  groups
}

pub spec fn Tally.tokens_in(self, document: Int) -> [Token] {
  @tokens.filter(token => token.document == document)
}

pub spec fn Tally.topics_in(self, document: Int) -> [Size] {
  @tokens_in(document).map(token => token.topic)
}

// The words of a document's tokens, in order.
pub spec fn Tally.words_in(self, document: Int) -> [Size] {
  @tokens_in(document).map(token => token.word)
}

// Whether two tallies differ in nothing but which topics their tokens are in.
pub spec fn Tally.has_same_corpus(self, other: Tally) -> Bool {
  @anchors == other.anchors
    and @by_topic.size == other.by_topic.size
    and @by_document.size == other.by_document.size
    and @tokens.size == other.tokens.size
    and every at, token in @tokens {
      token.word == other.tokens[at].word and token.document == other.tokens[at].document
    }
}

pub proof fn same_corpus_has_same_words(first: Tally, second: Tally) {
  require first.has_same_corpus(second)
  claim every document: Int { first.words_in(document) == second.words_in(document) } by {
    same_words(first.tokens, second.tokens, document)
  }
}

proof fn same_words(first: [Token], second: [Token], document: Int) {
  require first.size == second.size
  require every at, token in first {
    token.word == second[at].word and token.document == second[at].document
  }

  claim first.filter(token => token.document == document).map(token => token.word)
    == second.filter(token => token.document == document).map(token => token.word)

  if first.size > 0 {
    same_words(first[..first.size - 1], second[..second.size - 1], document)
  }
}

// The counts follow from the tokens, so they needn't be saved.
pub proof fn tokens_decide_counts(first: Tally, second: Tally) {
  require first.tokens == second.tokens, first.anchors == second.anchors
  require first.by_topic.size == second.by_topic.size
  require first.by_document.size == second.by_document.size
  claim identical(first, second)
}

// Moves the token at a position to a topic.
pub fn Tally.reassign(edit self, at: Size, topic: Size) {
  require at < @tokens.size, topic < @by_topic.size, @anchors[@tokens[at].word] is none
  claim @tokens == (old @tokens).with_item_at(at, Token { ..old @tokens[at], topic })

  token = @tokens[at]
  @tokens[at].topic = topic
  move_one(edit @by_topic, token.topic, topic)
  move_one(edit @by_word[token.word], token.topic, topic)
  move_one(edit @by_document[token.document], token.topic, topic)
}

// Moves every token of one topic to another.
pub fn Tally.merge(edit self, from: Size, into: Size) {
  require from < @by_topic.size, into < @by_topic.size, from != into, not @anchors.has(from)
  claim @has_same_corpus(old self)
  claim every at, token in old @tokens {
    @tokens[at].topic == if token.topic == from { into } else { token.topic }
  }

  claim are_merged(old @by_topic, @by_topic, from, into)
  claim every word, row in @by_word { are_merged((old @by_word)[word], row, from, into) }
  claim every document, row in @by_document {
    are_merged((old @by_document)[document], row, from, into)
  }

  for at in 0..@tokens.size {
    if @tokens[at].topic == from { @reassign(at, into) }
  }
}

// Whether one topic's count has gone to another, and the rest are as they were.
pub spec fn are_merged(before: [Size], after: [Size], from: Int, into: Int) -> Bool {
  after.size == before.size
    and after.get(from) == 0
    and 0 <= into < after.size
    and after[into] == before[into] + before[from]
    and every topic, count in after { topic == from or topic == into or count == before[topic] }
}

fn move_one(edit counts: List<Size>, from: Size, to: Size) {
  counts[from] -= 1
  counts[to] += 1
}
