# Notes

## Rules that always hold
1. The topics' counts add up to exactly the number of tokens kept. No token is lost or counted twice,
   by training, an addition or a merge.
2. A word that I anchored is never in any other topic.
3. Placing a new document doesn't alter the model.
4. The same additions, merges and sweeps, in the same order, end in the same model, wherever I pause,
   or save and restore, on the way.
5. A token's topic is drawn with the odds that latent Dirichlet allocation gives it.
6. A search never leaves out a document whose blend is closer than one that it returns.
7. However the documents and anchors were split into batches, the model keeps just the words, tokens
   and anchors that a new model of them all would keep.
8. An addition never moves a token that stays in the model to another topic, unless it anchors that
   token's word. A merge moves none that wasn't in the first topic.
9. An addition or a merge that's refused leaves the model exactly as it was, and so does an empty
   addition.
10. A nearly empty topic never gets more of a one-word document than a topic that has more of that
    word's tokens.

## Other rules

### Models and runs
- A model may have no tokens, or more topics than tokens. Its empty topics are flagged.
- Giving the same anchor twice is allowed, in one batch or in two.
- A run can only pause between two sweeps.
- A model's count of sweeps stops at 2^56, which takes forged bytes, and it goes on training.
- Placing and additions go by today's rules, whichever release saved the run.

### A topic's words and coherence
- A topic only lists words that it has a token of. Their scores are rounded to ten decimal places,
  and tie if they're then equal. Ties go to the word with more tokens there, and then to the one that
  appeared first in the whole collection, whenever it came to be kept.
- Two words that never share a document count as -1, however rare they are.
- Allowing for documents' lengths never raises a pair's score above the usual normalized pointwise
  mutual information. The two are equal where documents have equally many different kept words.

### Blends, placing and searches
- A blend is the topics that the tokens are in now, with no prior added. Placing gives the shares
  that fit best instead, which favor the likeliest topics. So placing one of the model's own
  documents can give a noticeably different blend.
- Placing uses no random numbers and ignores the tokens' order. It puts an anchored word wholly in
  its topic.
- Placing stops after 1,000 rounds, even if topics that are nearly alike haven't settled by then.
- The average that makes a topic nearly empty is over all the topics, even empty ones. An addition
  goes by the earlier tokens that stay, once its anchors have moved them.
- A search fills its limit, even with documents that have no topic in common with the blend. A
  document with no kept token keeps its number, though no search returns it.

### Additions and merges
- An addition of no documents returns the number that the next document will get.
- A word that's dropped loses its topics. If it comes back, it starts as a new word does.
- The known words that a newly kept token goes by are those that are anchored, even by the same
  batch, and those that are kept both before and after the addition. The documents of one batch
  don't learn from each other until they're trained.
- Merging a topic into itself is accepted even if it has anchors.
- A refused merge gives one reason: the first number if it's no topic, then the second, and then the
  first topic's anchored word that appeared first in the collection.
