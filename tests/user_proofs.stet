// What a user can prove of a new model, in the package's public names alone. Model.new promises
// these in terms that a user can't name, so `stet prove` checks here that they still follow.

import random
import topics { BadAnchor, Model, Options }

pub fn new_model(documents: [List<Text>], options: Options, take rng: random.Rng) -> Model
    fails BadAnchor {
  claim succeeds == every anchor in options.anchors {
    anchor.topic < options.topic_count
      and not options.stop_words.has(anchor.word)
      and documents.any(tokens => tokens.has(anchor.word))
      and every other in options.anchors {
        other.word != anchor.word or other.topic == anchor.topic
      }
  }

  claim if succeeds {
    result.topic_count() == options.topic_count and result.document_count() == documents.size
  }

  claim if succeeds {
    every word: Text {
      frequency = documents.count(tokens => tokens.has(word))
      result.has_word(word)
        == (frequency > 0
          and not options.stop_words.has(word)
          and (options.anchors.any(anchor => anchor.word == word)
            or (frequency >= options.min_documents
              and F64(frequency) / F64(documents.size) <= options.max_document_share)))
    }
  }

  claim if succeeds {
    every anchor in options.anchors { result.anchor_of(anchor.word) == anchor.topic }
  }

  claim if succeeds {
    every word: Text {
      result.anchor_of(word) is none or options.anchors.any(anchor => anchor.word == word)
    }
  }

  Model.new(documents, options, rng)
}
