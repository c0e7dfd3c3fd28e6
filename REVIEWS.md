# Reviews

## 2027-01-08, at 37f7d5c
**No bug found.** The gaps below could hurt a user, though each follows from a rule that was chosen.

### What was tried
- README.md's examples, from a program that adds the package.
- 300,000 random additions, merges, sweeps and restores, with odd words (empty, NUL, accents) and
  priors at both limits. After each, the topics were described, a document was placed and every
  document was searched for. Nothing panicked, and each batch got a new model's verdict and reason.
- Themes built from a known answer, documents nested in each other, and 4 million pairs of equally
  far blends, which all tied.
- Up to 19,718 manual pages (9 million tokens), 3 million empty documents, one document of 2 million
  different words, and 10,000 anchors with 100,000 stop words.

### For the owner to decide, worst first
1. **A batch of new themes can start in one topic, and training doesn't part them.** Take 1,000
   documents. Number d has 100 tokens drawn evenly from the 100 words of theme `d % 10`, and then the
   word `page`. With 10 topics and 300 sweeps, a new model of them all gave 5 to 10 themes a topic of
   their own, over five seeds. A model of the first document, with the rest added, gave 2 to 5, and
   4 to 7 after 3,000 sweeps. It started with 90% of its tokens in one topic, and 31% to 51% of the
   matches for its first 100 documents were of another theme, against 0% to 21%. One topic was flagged.
   Adding them all to an empty model, with `page` anchored, did about as badly. New words follow the
   known ones, as was asked, but README.md only says "Train to let the topics take in new themes".
   Manual pages, with 20 first and 2,980 added, didn't start in one topic.
2. **An anchor that's added after training doesn't draw its theme.** Take 500 documents of 50 tokens,
   in five themes of 100 words, with 5 topics and 300 sweeps. Anchor three words of one theme to
   another topic, and train for 1,000 more. In all of eight seeds, 97% of the theme stayed behind.
   Given to `Model.new`, the same anchors drew all of it every time. README.md says "An anchor usually
   draws its theme to its topic", and makes no exception for `add`.
3. **Long documents can get every topic flagged, even perfect ones.** Take two themes of 20 words,
   each with 200 documents of 10 tokens, and a topic and an anchor for each. They score 0.23 and 0.24.
   Include a third such theme, of 2,000 other words, with 200 documents of 3,000 tokens. The first two
   topics keep their counts and leading words, but now score -0.02, and the third 0.02, so all are
   flagged. On 5,000 manual pages, with README.md's advised options and 50 topics, 26 were flagged,
   such as `certificate manager ssl openssl certificates aes pem pkcs cert context`. README.md's
   caution names broad themes and short documents, but not a mix of lengths, or half of all topics.
4. **Adding can take far longer than making a new model.** With 200 topics, adding 9,718 manual pages
   to 10,000 took 70 s if the model was untrained, and 22 s after 50 sweeps. `Model.new` of them all
   took 2 s. README.md only times a batch of 100.

These are already in README.md or NOTES.md, and happen as they say:
- A word that was dropped as rare, such as a password, can be read in the saved bytes.
- Without `max_counts`, 91 forged bytes restore to 1.9 GB. With `max_counts: 1000`, 120 KB that hold
  one long dropped word 100,000 times are accepted, and adding one document then takes 1.9 GB.
- A blend from before a merge is accepted, and finds unrelated documents first, all at distance 1.
- A topic that a merge emptied had 6,596 of 634,749 tokens again after 51 sweeps.
- Two topics that both have anchors can't be merged, which is the open question in NOTES.md.

## 2027-01-08, at a4c7285
**No bug found.** This looked where the review above didn't, and adds three gaps to its four.

### What was tried
- Four earlier commits (8b0a7e6, a6a904d, 44576d8 and 778bd08), each built to save a run of a million
  tokens. Today's code resumed each one to the same bytes and topics as its own commit did.
- One run resumed in native, JavaScript and WebAssembly builds, and others in a development build and
  under valgrind. The bytes were the same. So were 1,000 blends placed by tasks at the same time.
- 3,000 manual pages at 50 topics. Of 2,999 that have a blend, 2,945 were among the first ten matches
  for their own text. 349 more, when added, started a median of 0.11 from where `place` put them.
- Shuffled text of very mixed lengths, where all 140 topics were flagged.
- One-word searches for every word of known themes, before and after merges, and anchors that are in
  from one document to all of them.
- A million short documents, 1,000 topics, and 3,999 documents that each have a different number of
  words. The slowest call other than training was `topics` on those last, at 15 s.
- `stet release` on a fresh clone, which passed.

### For the owner to decide, worst first
1. **A nearly empty topic captures a one-word search, and training after a merge makes such a topic.**
   With `rng = random.new(1)`, make 1,000 documents, where number d has 50 tokens
   `"t{d % 10}w{rng.below(400)}"`. Make a model of 11 topics with `random.new(1)`, train it for 300
   sweeps, merge 8 into 10, and train for 50 more. Each theme now has its own topic, and topic 8 has 13
   stray tokens. `t0w129` is only in theme 0, with 9 tokens in topic 9 and 1 in topic 8. `place` gives
   topic 8 99% of it, and 8 of its 10 matches are of other themes, at distance 0.93. In four seeds,
   9 to 11 of the 4,000 words got mostly wrong matches, against none just after the merge, and 950 more
   sweeps didn't help. A second word of the theme nearly always did. It can happen with no merge, if
   there are topics to spare. On the manual pages, one sweep after a merge, `release` found `pwdx` and
   `pslog` first, where it had found `apt_preferences` and `deb-triggers`. These are the shares that
   fit best, as NOTES.md says, and README.md advises merging last. But it also advises training after
   each addition, and doesn't warn of this.
2. **An anchor that several themes share makes training find fewer of them.** Take 1,000 documents.
   Number d has 100 tokens drawn evenly from the 100 words of theme `d % 10`, and five of the themes'
   documents also end in `sport`. With 10 topics and 300 sweeps, all ten themes got a topic of their
   own in 9 of 12 seeds. With `sport` anchored by `Model.new`, that was 2 of 12, and 4 of 12 after 3,000
   sweeps. An anchor that was in one theme, or in all ten, did little or no harm. An owner could want
   an anchor to gather those themes, but README.md doesn't say to choose a word of just one.
3. **A topic count from outside can end the program, though it was checked as README.md says.**
   `TopicCount.of(1_000_000_000_000)` accepts it, and `Model.new` then runs out of memory, even with no
   documents. Only `restore` has a limit.

README.md's "an earlier release" means one from before additions. The one at 778bd08 saves the same
bytes as today's, and does restore a model that today's made.
