// Generates what happens to a model over time: batches, sweeps and merges.

import topics { Anchor, BadAnchor, Model, Options }
import ./samples { spelled }

// There are few words, so that documents share them.
pub type UnderEight = Size where it < 8
pub type UnderFour = Size where it < 4
pub type Document = List<UnderEight> where it.size <= 6
pub type Documents = List<Document> where it.size <= 4

// Topic 3 doesn't exist, and w0 is a stop word.
pub type Anchors = List<(UnderEight, UnderFour)> where it.size <= 2

pub type Event =
  | documents(Documents)
  | batch(Documents, Anchors)
  | train(UnderFour)
  | merge(UnderFour, UnderFour)

pub fn options_of(min_documents: Size, quarters: Size) -> Options {
  max_document_share = F64(quarters + 1) / 4.0
  Options {
    topic_count: 3,
    alpha: 0.4,
    beta: 0.2,
    stop_words: ["w0"],
    min_documents,
    max_document_share,
  }
}

// The documents and anchors that an event adds.
pub fn batch_of(event: Event) -> (List<List<Text>>, List<Anchor>) {
  match event {
    :documents(words) => (spelled(words), [])
    :batch(words, anchors) =>
      (spelled(words), anchors.map(((word, topic)) => Anchor { word: "w{word}", topic }))
    :train(_) | :merge(_, _) => ([], [])
  }
}

// Makes the event's call. If that's an addition, it returns any reason for refusing it.
pub fn perform(edit model: Model, event: Event) -> BadAnchor? {
  match event {
    :train(sweeps) => model.train(sweeps)
    :merge(from, into) => model.merge(from, into) catch _ {}
    :documents(_) | :batch(_, _) => {
      (documents, anchors) = batch_of(event)
      count = model.document_count()
      first = model.add(documents, anchors) catch BadAnchor(reason) { return reason }
      expect first == count
    }
  }

  none
}
