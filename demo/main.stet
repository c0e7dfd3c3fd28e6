// Finds the topics of a few short notes, and searches them for a new one.

import random
import topics { Anchor, Model, Options }

const notes: List<Text> = [
  "the striker beat the keeper with a penalty goal",
  "a late goal won the match for the striker",
  "the referee stopped the match for a penalty",
  "the keeper saved a goal and the referee ended the match",
  "the striker missed a penalty and the keeper won the match",
  "knead the flour and yeast to a dough",
  "bake the dough in a hot oven for bread",
  "butter and flour the tin and bake the bread",
  "knead the dough with butter and yeast for bread",
  "bake the flour and butter in the oven",
  "the telescope found a planet in orbit around a star",
  "a comet crossed the orbit of the moon",
  "the moon hid the planet from the telescope",
  "the comet and the star shone in the telescope",
  "a moon in orbit around the planet",
  "the striker and the keeper bake bread for the match",
  "lost umbrella",
  "dentist tuesday",
  "renew passport",
]

fn tokens(text: Str) -> List<Text> { text.words().map(word => copy word) }

fn print_topics(model: Model) {
  for number, topic in model.topics(word_limit: 5) {
    flag = if topic.is_incoherent { " (incoherent)" } else { "" }
    Console.print("Topic {number}: {topic.words.map(entry => entry.word).join(" ")}{flag}")
  }
}

fn print_search(model: Model, query: Str) {
  blend = model.place(tokens(query)) else {
    Console.print("The model has no word of \"{query}\".")
    return
  }

  shares = blend.shares.map(share => "{(100.0 * share).to_fixed(0)}%")
  Console.print("\"{query}\" is {shares.join(" ")}. Its closest notes are:")
  for found in model.search(blend, limit: 2) {
    Console.print("  {found.distance.to_fixed(2)} {notes[found.document]}")
  }
}

fn main() {
  options = Options {
    topic_count: 4,
    beta: 0.1,  // With so few words, the default tends to split a theme in two.
    anchors: [Anchor { word: "goal", topic: 0 }, Anchor { word: "dough", topic: 1 }],
    stop_words: tokens("a and around for from in of the to with"),
  }

  var model = Model.new(notes.map(note => tokens(note)), options, random.new(1))
  model.train(100)

  // These bytes could go to a file, for another program to go on from.
  var resumed = Model.restore(model.save())
  resumed.train(100)

  print_topics(resumed)
  print_search(resumed, "referee burns oven")
}
