# Notes

## Open questions
- The spec says "given random numbers". Is a seeded generator enough? We take a `random.Rng`, and
  the model keeps it and saves it, so that a resumed run can't be given the wrong numbers.
- The spec speaks of "tokens kept", but not of which are dropped. We drop none unless the caller
  names stop words, or asks to drop rare or common words.
- The spec doesn't say what makes a topic incoherent. We flag one whose leading words are hardly
  more likely to share a document than chance would make them.

## Rules that always hold
1. The topics' counts add up to exactly the number of tokens kept. No token is lost or counted twice.
2. A word that I anchored is never in any other topic.
3. Placing a new document doesn't alter the model.
4. A run that I pause, or save and restore, ends exactly as it would have without the pause.
5. A token's topic is drawn with the odds that latent Dirichlet allocation gives it.
6. A search never leaves out a document whose blend is closer than one that it returns.
