# Reviews

## 2027-01-08, at 37f7d5c
**No bug found.** The gaps below could hurt a user, though each follows from a rule that was chosen.

### What was tried
- README.md's examples, from a program that adds the package.
- 300,000 random additions, merges, sweeps and restores, with odd words (empty, NUL, accents) and
  priors at both limits. After each, the topics were described, a document was placed and every
  document was searched for. Nothing panicked, and each batch got a new model's verdict and reason.
- Themes built from a known answer, documents nested in each other, and 4 million pairs of equally
  far blends, which all tied.
- Up to 19,718 manual pages (9 million tokens), 3 million empty documents, one document of 2 million
  different words, and 10,000 anchors with 100,000 stop words.

### For the owner to decide, worst first
1. **A batch of new themes can start in one topic, and training doesn't part them.** Take 1,000
   documents. Number d has 100 tokens drawn evenly from the 100 words of theme `d % 10`, and then the
   word `page`. With 10 topics and 300 sweeps, a new model of them all gave 5 to 10 themes a topic of
   their own, over five seeds. A model of the first document, with the rest added, gave 2 to 5, and
   4 to 7 after 3,000 sweeps. It started with 90% of its tokens in one topic, and 31% to 51% of the
   matches for its first 100 documents were of another theme, against 0% to 21%. One topic was flagged.
   Adding them all to an empty model, with `page` anchored, did about as badly. New words follow the
   known ones, as was asked, but README.md only says "Train to let the topics take in new themes".
   Manual pages, with 20 first and 2,980 added, didn't start in one topic.
2. **An anchor that's added after training doesn't draw its theme.** Take 500 documents of 50 tokens,
   in five themes of 100 words, with 5 topics and 300 sweeps. Anchor three words of one theme to
   another topic, and train for 1,000 more. In all of eight seeds, 97% of the theme stayed behind.
   Given to `Model.new`, the same anchors drew all of it every time. README.md says "An anchor usually
   draws its theme to its topic", and makes no exception for `add`.
3. **Long documents can get every topic flagged, even perfect ones.** Take two themes of 20 words,
   each with 200 documents of 10 tokens, and a topic and an anchor for each. They score 0.23 and 0.24.
   Include a third such theme, of 2,000 other words, with 200 documents of 3,000 tokens. The first two
   topics keep their counts and leading words, but now score -0.02, and the third 0.02, so all are
   flagged. On 5,000 manual pages, with README.md's advised options and 50 topics, 26 were flagged,
   such as `certificate manager ssl openssl certificates aes pem pkcs cert context`. README.md's
   caution names broad themes and short documents, but not a mix of lengths, or half of all topics.
4. **Adding can take far longer than making a new model.** With 200 topics, adding 9,718 manual pages
   to 10,000 took 70 s if the model was untrained, and 22 s after 50 sweeps. `Model.new` of them all
   took 2 s. README.md only times a batch of 100.

These are already in README.md or NOTES.md, and happen as they say:
- A word that was dropped as rare, such as a password, can be read in the saved bytes.
- Without `max_counts`, 91 forged bytes restore to 1.9 GB. With `max_counts: 1000`, 120 KB that hold
  one long dropped word 100,000 times are accepted, and adding one document then takes 1.9 GB.
- A blend from before a merge is accepted, and finds unrelated documents first, all at distance 1.
- A topic that a merge emptied had 6,596 of 634,749 tokens again after 51 sweeps.
- Two topics that both have anchors can't be merged, which is the open question in NOTES.md.
