// Merging one topic into another.

import random
import /topics { Anchor, BadMerge, Match, Model, Options }
import ./helpers/histories { Documents, Event, UnderFour, batch_of, options_of, perform }
import ./helpers/models { document_counts, main_topic, model_of, three_topics, two_topics }
import ./helpers/samples { spelled }

test "a merge empties the first topic, and every call goes by the new counts" {
  var model = model_of("a b | c d | a c", two_topics)
  model.train(5)
  model.merge(1, 0)
  expect model.topic_count() == 2 and model.sweeps == 5
  expect model.counts() == [6, 0] and model.counts_of_word("a") == [2, 0]
  for document in 0..3 { expect model.blend(document)?.shares == [1.0, 0.0] }

  emptied = model.topics()[1]
  expect emptied.words == [] and emptied.is_incoherent
  expect model.similar_to(0)
    == [Match { document: 1, distance: 0.0 }, Match { document: 2, distance: 0.0 }]
}

// The counts overall, for each of the words a to e, and for each document.
fn all_counts(model: Model) -> List<List<Size>> {
  var rows: List<List<Size>> = [copy model.counts()]
  for word in samples.tokens("a b c d e") {
    rows.push(model.counts_of_word(word) else panic("the word is kept"))
  }

  rows + document_counts(model)
}

test "the second topic's counts become the sum of the two, and merging again changes nothing" {
  var model = model_of("a b c a | b c d | d e a", three_topics)
  before = all_counts(model)
  model.merge(0, 2)
  for at, counts in all_counts(model) {
    expect counts == [0, before[at][1], before[at][0] + before[at][2]]
  }

  expect model.token_count() == 10
  saved = model.save()
  model.merge(0, 2)
  expect model.save() == saved
}

test "merging a topic into itself changes nothing" {
  var model = model_of("a b | c d", two_topics)
  saved = model.save()
  model.merge(1, 1)
  expect model.save() == saved
}

test "a number that's no topic is refused, and changes nothing" {
  var model = model_of("a b | c d", two_topics)
  saved = model.save()
  bad = each(2, -1, Int.min_value(), Int.max_value())
  for (from, into) in [(bad, 0), (0, bad), (bad, bad), (bad, 7)] {
    expect model.merge(from, into) fails BadMerge.no_such_topic(number) and number == bad
    expect model.save() == saved
  }

  expect "{BadMerge.no_such_topic(2)}" == "can't merge with topic 2: there's no such topic"
}

test "a merged model takes an addition" {
  var model = model_of("a b | a c", Options { ..two_topics, min_documents: 2 })
  model.merge(0, 1)
  expect model.add([["b"]]) == 2
  expect model.token_count() == 4 and model.counts_of_word("a") == [0, 2]
}

test "a topic with an anchor isn't merged into another, but can take one in" {
  anchors = [Anchor { word: "c", topic: 1 }, Anchor { word: "b", topic: 1 }]
  is_added_later = each(false, true)
  var model = model_of(
    "a b | c d",
    if is_added_later { two_topics } else { Options { ..two_topics, anchors } },
  )
  if is_added_later { _ = model.add(anchors: anchors) }

  saved = model.save()
  expect model.merge(1, 0) fails BadMerge.anchored(Anchor { word: "b", topic: 1 })
  expect model.merge(1, 2) fails BadMerge.no_such_topic(2)
  model.merge(1, 1)
  expect model.save() == saved

  model.merge(0, 1)
  expect model.counts() == [0, 4] and model.anchor_of("b") == 1
  expect "{BadMerge.anchored(anchors[0])}"
    == `can't merge topic 1 into another: "c" is anchored to it`
}

test "two themes that are merged are one to a topic's words, its coherence, placing and a search" {
  var model = Model.new(samples.themed_documents(), three_topics, random.new(1))
  model.train(100)
  (sea, sky) = (main_topic(model, 0), main_topic(model, 1))
  expect not model.topics()[sky].is_incoherent
  model.merge(sea, sky)

  // The sea's words never share a document with the sky's.
  merged = model.topics(word_limit: 100)[sky]
  expect merged.token_count == 400 and merged.words.size == 24 and merged.is_incoherent

  blend = model.place(samples.tokens("sea1 sea2")) else panic("the model has these words")
  expect blend.shares[sky] > 0.99
  for matches in [model.search(blend, limit: 20), model.similar_to(0, limit: 19)] {
    expect matches.all(found => found.document % 3 != 2 and found.distance < 0.01)
  }
}

test "training or an addition may fill an emptied topic again" {
  var model = Model.new(samples.themed_documents(), two_topics, random.new(1))
  model.merge(0, 1)
  expect model.counts() == [0, 600]
  match each(0..3) {
    0 => model.train(100)
    1 => _ = model.add([List.filled(20, "new")])
    else => _ = model.add(anchors: [Anchor { word: "sea0", topic: 0 }])
  }

  expect model.counts()[0] > 0
}

test "a merge changes nothing but the first topic's tokens, and is only refused for a reason" (
  first: Documents,
  events: List<Event>,
  min_documents: UnderFour,
  quarters: UnderFour,
) {
  var model = Model.new(spelled(first), options_of(min_documents, quarters), random.new(1))
  var anchors = List<Anchor>()
  for event in events {
    if perform(edit model, event) is none { anchors += batch_of(event).1 }
  }

  for from in -1..=3 {
    for into in -1..=3 {
      var merged = copy model, expected = model.saved_run()
      is_anchored = anchors.any(anchor => anchor.topic == from)
      if 0 <= from < 3 and 0 <= into < 3 and (from == into or not is_anchored) {
        merged.merge(from, into)
        for edit token in expected.snapshot.tokens {
          if token.topic == from { token.topic = into }
        }
      } else {
        expect merged.merge(from, into) fails _
      }

      // Restoring counts the tokens afresh.
      expect merged.save() == expected.encode()
      expect merged.topics() == Model.restore(expected.encode()).topics()
    }
  }
}
