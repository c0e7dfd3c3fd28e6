// How often two words would share a document if words were scattered at random. Long documents hold
// more words, so taking all documents as equal would make even shuffled text seem to have themes.
//
// Each word and each document has a weight, and the word is in the document with a chance of
// 1 - exp(-product of their weights). The weights are fitted so that each word is in as many
// documents as it really is, and each document has as many different words as it really has.
//
// Of a pair, only one word is scattered at a time, and the other stays where it really is. If both
// were, a theme of short documents would be expected to meet in long ones that never mention it.

import bitset { BitSet }
import math
import ./tally { Tally }

// A weight is fitted until it explains all but this share of its count.
const tolerance = 1e-12

// Each of Newton's steps cuts the product of what's missing and the slope to a quarter or less, so
// this many would cross the whole range of an F64.
const max_steps = 1100

// Words and documents are fitted to each other this many times. More rounds barely move a score.
const rounds = 5

// Words that are in the same number of documents, or documents that have the same number of words.
data Group { count: F64, members: F64, weight: F64 }

pub type Baseline {
  // How many different words each document has.
  lengths: List<Size>,
  // The documents that aren't empty, the shortest first.
  documents: List<Group>,
  pub readonly document_count: Size,
}

// For each group of documents, how many of them have a word, and the chance that one would.
pub type Scatter { found: List<F64>, chances: List<F64> }

pub fn Baseline.of(tally: Tally) -> Baseline {
  var lengths = List<Size>(), frequencies = List.filled(tally.by_word.size, Size(0))
  for tokens in tally.group_by_document(token => token.word) {
    different = Set.of(tokens)
    lengths.push(different.size)
    for word in different { frequencies[word] += 1 }
  }

  var documents = grouped(lengths), words = grouped(frequencies)
  for _ in 0..rounds {
    for edit group in words { group.weight = fitted_weight(group.count, documents) }
    for edit group in documents { group.weight = fitted_weight(group.count, words) }
  }

  Baseline { document_count: lengths.count(length => length > 0), lengths, documents }
}

// Scatters a word that's in these documents.
pub fn Baseline.scatter(self, documents: BitSet) -> Scatter {
  require documents.count() <= @document_count

  var found = List.filled(@documents.size, 0.0)
  for document in documents.iter() {
    found[@documents.partition_point(group => group.count < F64(@lengths[document]))] += 1.0
  }

  weight = fitted_weight(F64(documents.count()), @documents)
  Scatter { found, chances: @documents.map(group => group.chance(weight)) }
}

// The number of documents that would be expected to have both words.
pub fn Baseline.meetings(self, first: Scatter, second: Scatter) -> F64 {
  by_length = (math.dot(first.found, second.chances) + math.dot(second.found, first.chances)) / 2.0

  // Lengths may explain meetings, but never make them count for more. Otherwise a few long
  // documents would give nearly a full score to any two words that met in short ones.
  ignoring_length = math.sum(first.found) * math.sum(second.found) / F64(@document_count)
  max(by_length, ignoring_length)
}

fn grouped(counts: [Size]) -> List<Group> {
  in_order = counts.filter(count => count > 0).sorted()
  in_order
    .chunks_by(count => count)
    .map(run => Group { count: F64(run[0]), members: F64(run.size), weight: F64(run[0]) })
}

fn Group.chance(self, weight: F64) -> F64 { -(-weight * @weight).expm1() }

// Finds the weight that would pair with `count` members of the groups, by Newton's method. The
// curve is concave, so the weight rises to its answer and never overshoots.
fn fitted_weight(count: F64, groups: [Group]) -> F64 {
  var weight = 0.0
  for _ in 0..max_steps {
    missing = count - math.sum_of(groups, group => group.members * group.chance(weight))
    if missing <= tolerance * count { return weight }
    slope =
      math.sum_of(groups, group => group.members * group.weight * (1.0 - group.chance(weight)))
    weight += missing / slope
  }

  panic("Newton's method settles on a concave curve")
}
