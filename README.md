# topics
This Stet package is for someone who has many unlabeled documents and wants to know what they're
about. It finds their recurring themes, called topics, by latent Dirichlet allocation. It then finds
documents with a similar blend of topics, even if they share no words.

## Finding topics and similar documents
Add the package to your program with `stet add PATH/TO/THIS/FOLDER local/topics`. Then put this in
src/main.stet, and run it with `stet run src/main.stet`.

```stet
import random
import local/topics { Anchor, Model, Options }

fn main() {
  documents: List<List<Text>> = [
    ["goal", "striker", "match", "keeper"],
    ["keeper", "match", "referee", "goal"],
    ["flour", "dough", "oven", "bread"],
    ["bread", "yeast", "dough", "flour"],
  ]

  anchors = [Anchor { word: "goal", topic: 0 }, Anchor { word: "bread", topic: 1 }]
  options = Options { topic_count: 2, anchors }
  var model = Model.new(documents, options, random.new(1))
  model.train(200)

  for topic in model.topics(word_limit: 3) {
    words = topic.words.map(entry => entry.word).join(" ")
    Console.print(if topic.is_incoherent { "{words} (incoherent)" } else { words })
  }

  blend = model.place(["oven", "yeast"]) else return
  for found in model.search(blend, limit: 2) { Console.print("like document {found.document}") }
}
```

It prints each topic's three most distinctive words, and then the two documents that are most like
`oven yeast`.

```text
goal match keeper
flour dough bread
like document 2
like document 3
```

A document is a list of words, and each occurrence of a word is a **token**. Each **sweep** of
training draws a new topic for every token, and a document's **blend** is each topic's share of its
tokens. An **anchor** keeps a word in the topic that you choose.

Documents are numbered from 0, in the order that you give them. Words are compared exactly, so split
and lower-case your text first.

[demo/main.stet](demo/main.stet) also drops stop words, and saves and resumes a run. Run it from this
folder with `stet run demo/main.stet`.

## Calls
| Call | What it does |
|-|-|
| `Model.new(documents, options, rng)` | Makes an untrained model, which keeps the generator. It fails if an anchor's word is in no document, is a stop word or has two topics, or if its topic doesn't exist. |
| `train(sweeps)` | Draws a new topic for every token, that many times. Call it again to go on. A few hundred sweeps are usually enough. |
| `add(documents, anchors)` | Adds a batch, and gives the number of its first document. Either part may be left out. |
| `merge(from, into)` | Moves every token of one topic to another. It fails if either doesn't exist, or if the first has an anchor. |
| `topics(word_limit, min_coherence)` | Gives each topic's size, its distinctive words, its coherence and an `is_incoherent` flag. |
| `blend(document)` | Gives each topic's share of a document, or none if it has no kept token. |
| `place(tokens)` | Gives a new document's blend. It ignores unknown words, and gives none if they all are. |
| `search(blend, limit)` | Lists the closest documents by Hellinger distance, which is from 0 to 1. `Blend.of(weights)` makes a blend of your own. |
| `similar_to(document, limit)` | Does the same for one of the model's documents, and leaves that one out. |
| `counts()`, `counts_of_word(word)`, `counts_of_document(document)` | Give the number of tokens in each topic. |
| `save()`, `Model.restore(bytes)` | Turn a run into bytes and back. Damaged bytes are refused. For bytes that you don't trust, limit the memory with `max_counts`. |

## Options
| Option | Default | Meaning |
|-|-|-|
| `topic_count` | | How many topics to find, from 1 to 10,000. |
| `anchors` | none | Words that stay in a given topic. They're kept however rare or common they are. |
| `alpha`, `beta` | 0.1, 0.01 | Smaller values give each document fewer topics, and each topic fewer words. |
| `stop_words` | none | Words to drop. |
| `min_documents` | 1 | Drops a word that's in fewer documents. |
| `max_document_share` | 1.0 | Drops a word that's in a greater share of the documents. |

On real text, drop the rarest and commonest words, as with `min_documents: 3` and
`max_document_share: 0.15`. With only a few documents, the topics depend a lot on the seed.

In a new model, an anchor usually draws its theme to its topic, and two or three for a topic make
that likelier. One that's added after training doesn't. **An anchor should be a word of one theme,**
since one that several themes share makes training find fewer themes.

## Judging topics
A topic's coherence says how often its ten leading words share a document, from -1 (never) through
0 (as by chance) to 1. It's flagged if that's under `min_coherence`, which is 0.05 by default, or if
it has fewer than two words. Chance allows for the lengths of the documents that the words are in,
since any two words may meet in a long one.

Take the flag as advice. A real theme can score low if it's broad or its documents are short. **A
theme may still be flagged if its documents' lengths explain its words' meetings,** as when it has
all the long documents to itself, or when its words also turn up in many far longer ones. Noise can
pass if its words are rare, or if there are many topics for few documents.

A topic is **nearly empty** if it has under a tenth of the average topic's tokens, as training after a
merge can leave one. Placing, in `place` or in `add`, goes as if such a topic were as large as the
largest, with its count of each word unchanged, so that a stray token doesn't capture a search. A
small topic that's over the limit goes by its own size, and can still take a word from a larger one.

## Adding to a model
Put these lines at the end of the first example's `main`. They add a document and an anchor.

```stet
  first = model.add([["rye", "flour", "oven"]], [Anchor { word: "yeast", topic: 1 }])
  for found in model.similar_to(first, limit: 2) {
    Console.print("document {first} is like document {found.document}")
  }

  model.train(50)
```

The program then prints two more lines.

```text
document 4 is like document 2
document 4 is like document 3
```

Old documents and topics keep their numbers, and the options and the count of sweeps stay.
- **Words.** The options apply to the whole collection as it now stands. A word that comes into range
  is kept in the earlier documents too. One that becomes too common is dropped, and may come back.
- **Anchors.** New ones join the old, and take all their words' tokens at once. The word may be in
  any document, even if it was dropped as rare or common. A batch fails with the `BadAnchor` that a
  new model of everything would give, and then changes nothing.
- **A late anchor doesn't draw its theme.** In a trained model it moves its own word, and the rest of
  the theme usually stays behind, even after 1,000 more sweeps. So anchor late words to the topic
  that already has their theme, or else make a new model.
- **Where tokens start.** A new document usually starts near the blend that `place` would give it, so
  a search finds it before any more training. A word that's new to the model follows the known words
  of its document, whether that's a new document or an earlier one. But **if under a quarter of a
  document's different kept words are known, its new words start at random, and searches may miss it
  before training.** Train to let the topics take in new themes.

Each call goes over the whole collection, so add in batches. But **a large batch can take far longer
than a new model of everything, most of all before training.** See [Time and memory](#time-and-memory).

## Merging topics
If training has split a theme over two topics, merge one into the other. This program asks for three
topics where there are only two themes.

```stet
import random
import local/topics { Model, Options }

fn print_topics(model: Model) {
  for number, topic in model.topics() {
    Console.print("topic {number}: [{topic.words.map(entry => entry.word).join(" ")}]")
  }
}

fn main() {
  documents: List<List<Text>> = [
    ["goal", "striker", "match", "keeper"],
    ["keeper", "match", "referee", "goal"],
    ["flour", "dough", "oven", "bread"],
    ["bread", "yeast", "dough", "flour"],
  ]

  var model = Model.new(documents, Options { topic_count: 3 }, random.new(2))
  model.train(200)
  print_topics(model)

  model.merge(from: 2, into: 1) catch reason { Console.print("{reason}") }
  Console.print("after the merge")
  print_topics(model)
}
```

Training splits football between topics 1 and 2, and the merge joins them.

```text
topic 0: [flour dough bread oven yeast]
topic 1: [goal keeper referee]
topic 2: [match striker]
after the merge
topic 0: [flour dough bread oven yeast]
topic 1: [goal match keeper striker referee]
topic 2: []
```

The first topic's tokens go to the second at once, so the second's counts become the sum of the two,
overall, for each word and for each document. Words, coherence, blends, placing and searches then go
by those counts. A blend that you got before the merge doesn't, so get it again before you search.
- **Every topic keeps its number.** The first is left empty, and is flagged. **It's still an ordinary
  topic, which later training or additions may fill again,** even with the theme that you merged. So
  merge after you've trained.
- **Anchored words never leave their topics,** so a topic that has an anchor can't be merged into
  another. A merge never takes anchors along, and fails with `BadMerge.anchored`. Merge the other
  topic into it instead. Two topics that both have anchors can't be merged.
- A number that isn't a topic's, even a negative one, fails with `BadMerge.no_such_topic`. A merge
  that fails changes nothing, and nor does merging a topic into itself.

A merge uses no random numbers, and leaves the count of sweeps alone.

## Saving a run
`save()` gives the whole run as bytes, and `Model.restore(bytes)` gives a model that goes on as the
original would have.

**A model and its saved bytes include the words that were dropped as rare or common,** such as names
or secrets. Every document can be read back from them, in order, with only its stop words missing.

**A few forged bytes can ask for any amount of memory,** so pass `max_counts` for bytes that you don't
trust. A model has a count for each topic of each kept word and each document, and with one topic,
restoring can take 40 bytes for each of `max_counts`. That limit doesn't cover what a model remembers
for additions, which grows with the saved bytes, or what a later addition takes.

## What's proved
The compiler proves these rules for every input.
- A new model holds each document's kept words and no others. The topics' counts add up to exactly
  the number of those tokens. Each count, for a topic, a word or a document, is what a recount would
  give, and training adds and drops no token.
- The words that are kept are just those that the options above say. `Model.new` fails for just the
  anchors that are listed above.
- A new model has just the anchors that you asked for, training keeps them, and an anchored word
  never has a token in another topic.
- A new model has the number of topics that you asked for, which is never over 10,000.
- A new model has your `alpha` and `beta`, and every sweep is given those. How a sweep draws topics,
  and so whether training finds any theme, is only tested.
- However a run's sweeps are split among calls, however often it's saved and restored, and whatever
  is placed on the way, it ends as the same model as a run that never paused.
- However the documents and anchors are split into batches, and whatever training or merging comes
  between, a model keeps just the words, tokens and anchors that a new model of them all would, and
  its counts add up to those tokens. That doesn't cover which topics the tokens are in: a model made
  in batches can find worse themes than a new one.
- A batch is refused just if a new model of everything would be, or if the run is from a release that
  had no `add`.
- An addition moves no token that stays, unless it anchors that token's word. It numbers its
  documents next, and leaves the number of topics, the priors and the count of sweeps alone. One
  that's refused or empty changes nothing.
- A merge moves the first topic's tokens to the second, and moves no other. It loses no token and
  adds none. The two topics' counts are summed, overall, for each word and for each document. It
  leaves the words, the anchors, the number of topics, the priors, the random numbers and the count
  of sweeps alone.
- A merge is refused just if a number isn't a topic's, or if it would take an anchored word out of its
  topic. One that's refused, or is of a topic into itself, changes nothing.
- The same additions, merges and sweeps, in the same order, end in the same model, wherever it's saved
  and restored.
- Restoring what `save` returned gives the same model, and is only refused if it's over
  `max_counts`. This assumes that the generator's state isn't all zeros, which no seed gives.
- Whatever bytes a model is restored from, its counts match its tokens and its anchors hold.
- `search` and `similar_to` return the closest documents that have a blend, up to the limit and with
  none twice. The closest come first, ties stay in order, and `similar_to` leaves out its own
  document. That goes by what `blend` and `Blend.distance` return, and those two are only tested.
  Distances are rounded to ten decimal places, and a tie is two that are then equal.
- `topics` gives each topic's own count, and flags just those whose coherence is missing or under
  `min_coherence`. The words and the coherence are only tested. It can't loop forever, because every
  call checks its steps against a limit, and would panic there.

Placing a document can't alter the model, since the compiler only lets `place` read it.

When an anchor or a merge is refused, the reason that's given is only tested.

No proof rules out a panic: each rule holds for calls that end without one. The proofs are about one
version of this package, so resuming a run that another version saved is only tested. They rely on
the claims of Stet's own libraries. The laws about pausing and batches are in
[proved.stet](proved.stet).

## What's only tested
Tests try these on chosen and generated inputs, and no proof covers them.
- Training draws what the textbook's sampler does, with your priors or the default ones. A long run
  matches the exact posterior of a tiny collection.
- Placing agrees with a plain version, and on a model of two topics, no other blend fits better. A
  topic with none of a document's words never gets more of it than a topic with some. A nearly
  empty topic never gets more of a one-word document than a topic with more of that word's tokens.
- Coherence agrees with a plain version on a topic's ten leading words, and the distinctive words
  come in order of their scores. Long documents of other words don't get a sound topic flagged, and
  shuffled text is flagged.
- A blend is each topic's share of a document's tokens, and a distance is Hellinger's. Every document
  with a kept token has a blend, and documents that are equally far get the same distance.
- Tokens start evenly spread in a new model, unless an anchor pulls them, and as described above in
  an addition. After additions, tied words are in the order that they first appeared.
- Words, coherence, blends, placing and searches go by a merge's counts, and an emptied topic can
  fill again.
- Damaged bytes are refused. If forged bytes are accepted, the model can be added to, trained,
  merged, described, searched and saved.
- A run from a release that had no `add` goes on as it did there, and refuses additions. A model
  that's never added to trains as it did in that release.
- A saved run of over 10,000 topics takes every call.
- An anchor draws its theme in a new model, and doesn't in a trained one.

## What's checked at run time
A call panics if a document's number is out of range, if a blend has the wrong number of topics, or
if an option is outside its type's range. Check numbers from outside with `TopicCount.of`, `Prior.of`
and `Share.of`. `TopicCount.of` accepts just the numbers from 1 to 10,000.

## Time and memory
These times are for 5,000 documents of 200 tokens, with 50 topics, on one core.

| Job | Time |
|-|-|
| Training for 200 sweeps | 18 s |
| A search | About 1 ms |
| A merge | About 5 ms |
| Adding 100 documents | About 0.2 s, and up to 0.9 s with 200,000 different words |

A large batch is far slower. With 200 topics, adding 9,718 manual pages to 10,000 took 70 s if the
model was untrained, and 22 s after 50 sweeps. `Model.new` of them all took 2 s.

A model holds 24 bytes for each kept token, and 8 for each topic of each kept word and each document.
Each kept word and each document also takes about 32 bytes, apart from the words' text and index.
**A large collection can run out of memory within the limit of 10,000 topics,** where each kept word
and each document takes 80 KB.

What a model remembers for additions comes on top of that. It costs about 8 bytes for each token,
kept or dropped, unless it's a stop word. It also costs about 32 for each document and each different
word, and that word's text. An addition briefly needs about 100 more bytes for each token of the
whole collection.

## Runs from earlier releases
A run that an earlier release saved restores, trains as it did there, and can be merged.

**A run from a release that had no `add` can't be added to,** since it doesn't know its options or
its dropped words. Every `add` fails with `SavedByEarlierRelease`, even an empty one, and even after
the run is saved again. Make a new model of its documents if it has to grow. Such a release can't
restore a model that this one made.

A run from a release that had no limit on topics may have more than 10,000. It still restores, and
the limit doesn't stop any call on it.
