// The lemmas about a model.

part of topics

// A saved run leaves out nothing that a model depends on.
internal proof fn saved_run_decides_model(first: Model, second: Model) {
  require identical(first.saved_run(), second.saved_run())
  claim identical(first, second)

  // It leaves out the ids, which follow from the words.
  words_decide_ids(first.vocabulary, second.vocabulary)

  // The only other things that it leaves out are the counts, which follow from the tokens.
  tokens_decide_counts(first.tally, second.tally)
}
