# Notes

## Open questions
- The spec says "given random numbers". Is a seeded generator enough? We take a `random.Rng`, and
  the model keeps it and saves it, so that a resumed run can't be given the wrong numbers.
- The spec speaks of "tokens kept", but not of which are dropped. We drop none unless the caller
  names stop words, or asks to drop rare or common words.
- The spec doesn't say what makes a topic incoherent. Which is worse: flagging a sound topic, or
  passing one of noise? We score how often its leading words share a document, and two that never do
  count as -1, even if they're too rare to be expected to. So in 2,000 documents of 6 words, all of
  20 sound themes were flagged. Excusing such pairs flags none of those, but then passes 41 of 100
  topics of sparse random words, where today it passes none.
- Should a search leave out documents that have no topic in common with the blend? It fills its
  limit with them, at a distance of 1.
- Should blends be averaged over several sweeps? They're from the last alone, so one stray token of
  a rare word can send a search for just that word to the wrong theme. An average would be steadier,
  but would no longer match the counts.
- Must a saved run go on alike in a later release? We assume so, which rules out a faster sampler
  that draws differently.
- Should a run be able to pause in the middle of a sweep? It can only pause between two.

## Rules that always hold
1. The topics' counts add up to exactly the number of tokens kept. No token is lost or counted twice.
2. A word that I anchored is never in any other topic.
3. Placing a new document doesn't alter the model.
4. A run that I pause, or save and restore, ends exactly as it would have without the pause.
5. A token's topic is drawn with the odds that latent Dirichlet allocation gives it.
6. A search never leaves out a document whose blend is closer than one that it returns.

## Other rules
- A document with no kept token keeps its number, and no search returns it.
- A model may have no tokens, or more topics than tokens. Its empty topics are flagged.
- Documents that tie in a search stay in their order. Distances, and words' scores, are rounded to
  ten decimal places, and tie if they're then equal.
- A topic only lists words that it has a token of. Ties go to the word with more tokens there, and
  then to the one that appeared first.
- A blend is the tokens' topics as of the last sweep, with no prior added. Placing gives the shares
  that fit best instead, which favor the likeliest topics. So placing one of the model's own
  documents can give a noticeably different blend.
- Placing uses no random numbers and ignores the tokens' order. It puts an anchored word wholly in
  its topic.
- Placing never gives a topic that has none of the document's words more than one that has some.
- Placing stops after 1,000 rounds, even if topics that are nearly alike haven't settled by then.
- A run that an earlier release saved can be restored, and goes on as it would have there.
- A model's count of sweeps stops at 2^56, which takes forged bytes, and it goes on training.
- Giving the same anchor twice is allowed.
