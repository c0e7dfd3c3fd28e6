// The saved form of a run, which is a CRC-32, a Snapshot's bytes and then a Collection's. It has no
// counts. Those are made again from the tokens, so that no file can give a model counts that don't
// add up.

import bytes { Bytes }
import crc
import random
import ./collection { Collection }
import ./sampler { Priors }
import ./tally { Tally, Token }
import ./vocabulary { Vocabulary, are_distinct }

const checksum_size = 4

// A run from a release that had no limit on topics may have more of them than a new model can.
pub type SavedTopicCount = Size where it >= 1

pub data Snapshot {
  topic_count: SavedTopicCount,
  document_count: Size,
  words: List<Text>,
  anchors: List<Size?>,
  tokens: List<Token>,
  priors: Priors,
  // The generator's state. A record that holds an Rng itself can't be proved to read back.
  rng: (u64, u64, u64, u64),
  sweeps: Size,
}

Snapshot is Bytes { is_saved = true }

// A run from a release that had no `add` has no collection, and is saved again without one.
pub data SavedRun { snapshot: Snapshot, collection: Collection? }

pub type RestoreError = damaged | too_large

RestoreError is Shown {
  fn text(self) -> Text {
    match self {
      :damaged => "these bytes are damaged, or aren't a saved topic model"
      :too_large => "the saved topic model has more counts than max_counts allows"
    }
  }
}

// Whether `saved` is this run's bytes after their checksum.
pub spec fn SavedRun.is_saved_as(self, saved: [u8]) -> Bool {
  opaque
  saved.size >= checksum_size
    and little_endian(saved[..checksum_size]) == crc.crc32_of(0, saved[checksum_size..])
    and any end in 0..=saved.size - checksum_size { @is_spelled_by(saved[checksum_size..], end) }
}

// Whether `body` has the snapshot up to `end`, and then any collection.
spec fn SavedRun.is_spelled_by(self, body: [u8], end: Int) -> Bool {
  0 <= end <= body.size
    and bytes.spells(body[..end], @snapshot)
    and if @collection is some(collection) {
      end < body.size and bytes.spells(body[end..], collection)
    } else {
      end == body.size
    }
}

pub spec fn Snapshot.table_size(self) -> Int { (@document_count + @words.size + 1) * @topic_count }

pub fn SavedRun.encode(self) -> List<u8> {
  claim @is_saved_as(result)

  var body = bytes.encode(@snapshot)
  spec end = body.size
  if @collection is some(collection) { bytes.encode_to(collection, edit body) }
  prove @is_spelled_by(body, end)
  concat([crc.crc32(0, body).le_bytes(), body])
}

pub fn SavedRun.decode(saved: [u8], max_counts: Size) -> SavedRun fails RestoreError {
  claim every original: SavedRun {
    if original.is_saved_as(saved) {
      if original.snapshot.table_size() <= max_counts {
        succeeds and identical(result, original)
      } else {
        fails
      }
    }
  }

  checksum = saved.le32(0) else fail :damaged
  body = saved[checksum_size..]
  if crc.crc32(0, body) != checksum { fail :damaged }
  var end = 0
  snapshot = bytes.try_decode_at<Snapshot>(body, edit end) else fail :damaged

  // There's a row of counts for each document, each word and the whole collection.
  rows = snapshot.document_count + snapshot.words.size + 1
  if rows > max_counts / snapshot.topic_count { fail :too_large }

  if end == body.size { return SavedRun { snapshot, collection: none } }
  collection = bytes.try_decode<Collection>(body[end..]) else fail :damaged
  SavedRun { snapshot, collection }
}

pub fn Snapshot.generator(self) -> random.Rng fails RestoreError {
  random.Rng.from_stand_in(@rng) else fail :damaged
}

pub fn Snapshot.vocabulary(self) -> Vocabulary fails RestoreError {
  claim if are_distinct(@words) { succeeds and result.words == @words }

  vocabulary = Vocabulary.of(@words)
  if vocabulary.words.size != @words.size { fail :damaged }
  vocabulary
}

pub fn Snapshot.tally(self) -> Tally fails RestoreError {
  claim if succeeds { result.tokens == @tokens and result.anchors == @anchors }
  claim if succeeds {
    result.by_topic.size == @topic_count
      and result.by_word.size == @words.size
      and result.by_document.size == @document_count
  }

  claim succeeds == @has_valid_tokens()

  if @anchors.size != @words.size { fail :damaged }
  if @anchors.any(anchor => anchor is some(topic) and topic >= @topic_count) { fail :damaged }
  var tally = Tally.new(@topic_count, @document_count, @anchors)
  for token in @tokens {
    if not tally.admits(token) { fail :damaged }
    tally.add(token)
  }

  tally
}

// Whether every anchor and token has a place in the tables, and every anchor holds.
pub spec fn Snapshot.has_valid_tokens(self) -> Bool {
  @anchors.size == @words.size
    and (every anchor in @anchors {
      if anchor is some(topic) { topic < @topic_count }
    })
    and every token in @tokens {
      token.document < @document_count
        and token.word < @words.size
        and token.topic < @topic_count
        and if @anchors[token.word] is some(topic) { token.topic == topic }
    }
}
