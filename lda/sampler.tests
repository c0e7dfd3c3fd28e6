import /tests/helpers/textbook { Textbook }

type Id = Size where it < 4

// This reaches past the 32 items at which a sum starts to use all of its lanes.
type SomeTopics = Size where 1 <= it <= 40

// Counts (document, word) pairs among four documents and four words. Word 3 is anchored to topic 0.
fn tally_of_pairs(topic_count: Size, pairs: [(Id, Id)], edit rng: random.Rng) -> Tally {
  var tally = Tally.new(topic_count, 4, [none, none, none, 0])
  for (document, word) in pairs {
    tally.add(Token { document, word, topic: if word == 3 { 0 } else { rng.below(topic_count) } })
  }

  tally
}

test "a sweep draws the topics that the textbook's would" (
  pairs: List<(Id, Id)>,
  topic_count: SomeTopics,
  seed: u8,
) {
  (alpha, beta) = each((0.1, 0.01), (3.0, 0.7), (1e-50, 1e-50), (1e50, 1e50))
  priors = Priors { alpha, beta }
  textbook = Textbook { topic_count, word_count: 4, alpha, beta, anchored_words: [3] }
  var rng = random.new(seed)
  var tally = tally_of_pairs(topic_count, pairs, edit rng)
  var plain_tokens = copy tally.tokens, plain_rng = copy rng
  for _ in 0..2 {
    sweep(edit tally, priors, edit rng)
    textbook.sweep(edit plain_tokens, edit plain_rng)
    expect tally.tokens == plain_tokens
  }
}

// The probability that the model gives to an assignment, up to a constant. This comes from the
// Dirichlet integrals, so it shares no formula with the sampler.
fn joint_probability(tally: Tally, priors: Priors) -> F64 {
  var log = 0.0
  for row in tally.by_document {
    for count in row { log += (F64(count) + priors.alpha).ln_gamma() }
  }

  for row in tally.by_word {
    for count in row { log += (F64(count) + priors.beta).ln_gamma() }
  }

  for count in tally.by_topic { log -= (F64(count) + 4.0 * priors.beta).ln_gamma() }
  log.exp()
}

test "a long run visits each assignment as often as the exact posterior says" {
  priors = Priors { alpha: 0.6, beta: 0.3 }
  var rng = random.new(1)
  var tally = tally_of_pairs(2, [(0, 0), (0, 1), (1, 0), (1, 2), (1, 3)], edit rng)

  // An assignment's number has a bit for the topic of each of the four free tokens.
  var exact = List<F64>()
  for number in 0..16 {
    for at in 0..4 { tally.reassign(at, (number >> at) & 1) }
    exact.push(joint_probability(tally, priors))
  }

  sweeps = 100_000
  var visits = List.filled(16, 0)
  for _ in 0..sweeps {
    sweep(edit tally, priors, edit rng)
    visits[[0, 1, 2, 3].sum(at => tally.tokens[at].topic << at)] += 1
  }

  for number, count in visits {
    expect (F64(count) / F64(sweeps) - exact[number] / math.sum(exact)).abs() < 0.005
  }
}
