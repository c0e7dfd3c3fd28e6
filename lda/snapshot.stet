// The saved form of a run, which is a Snapshot's bytes after their CRC-32. It has no counts. Those
// are made again from the tokens, so that no file can give a model counts that don't add up.

import bytes { Bytes }
import crc
import random
import ./options { TopicCount }
import ./sampler { Priors }
import ./tally { Tally, Token }
import ./vocabulary { Vocabulary }

const checksum_size = 4

pub data Snapshot {
  topic_count: TopicCount,
  document_count: Size,
  words: List<Text>,
  anchors: List<Size?>,
  tokens: List<Token>,
  priors: Priors,
  // The generator's state. A record that holds an Rng itself can't be proved to read back.
  rng: (u64, u64, u64, u64),
  sweeps: Size,
}

Snapshot is Bytes { is_saved = true }

pub type RestoreError = damaged | too_large

RestoreError is Shown {
  fn text(self) -> Text {
    match self {
      :damaged => "these bytes are damaged, or aren't a saved topic model"
      :too_large => "the saved topic model has more counts than max_counts allows"
    }
  }
}

pub fn Snapshot.encode(self) -> List<u8> {
  body = bytes.encode(self)
  concat([crc.crc32(0, body).le_bytes(), body])
}

pub fn Snapshot.decode(saved: [u8], max_counts: Size) -> Snapshot fails RestoreError {
  checksum = saved.le32(0) else fail :damaged
  body = saved[checksum_size..]
  if crc.crc32(0, body) != checksum { fail :damaged }
  snapshot = bytes.try_decode<Snapshot>(body) else fail :damaged

  // There's a row of counts for each document, each word and the whole collection.
  rows = snapshot.document_count + snapshot.words.size + 1
  if rows > max_counts / snapshot.topic_count { fail :too_large }
  snapshot
}

pub fn Snapshot.generator(self) -> random.Rng fails RestoreError {
  random.Rng.from_stand_in(@rng) else fail :damaged
}

pub fn Snapshot.vocabulary(self) -> Vocabulary fails RestoreError {
  vocabulary = Vocabulary.of(@words)
  if vocabulary.words.size != @words.size { fail :damaged }
  vocabulary
}

pub fn Snapshot.tally(self) -> Tally fails RestoreError {
  claim if succeeds { result.tokens == @tokens and result.anchors == @anchors }
  claim if succeeds {
    result.by_topic.size == @topic_count and result.by_word.size == @words.size
  }

  if @anchors.size != @words.size { fail :damaged }
  if @anchors.any(anchor => anchor is some(topic) and topic >= @topic_count) { fail :damaged }
  var tally = Tally.new(@topic_count, @document_count, @anchors)
  for token in @tokens {
    if not tally.admits(token) { fail :damaged }
    tally.add(token)
  }

  tally
}
