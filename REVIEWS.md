# Reviews

## 2027-01-08, at 6192293

One small bug was found. No chance, score or recommended plan was wrong.

### What was tried

All of it was on the built page, in Chromium.

- 410 drawn exams, typed or opened by link, against a separate model in exact fractions. They had ties, cutoffs on and beside a score, ranges, accuracies of 0% and 100%, denominators up to 1,000, and 20 were at or near the largest size. The cards, the grid of chances, the exact chance, the strip and both tables agreed, as far as their rows were drawn.
- Pointing at each bar, beside cutoffs that two decimals would round a score across.
- 25 sessions in two tabs, with examples, links, slips, reloads, Back and Earlier numbers. No set of numbers was lost, nor was one when storage was full.
- Links with a field that's repeated, empty or badly encoded.
- 135 exams at seven widths from 320 to 1,920 pixels, looking for pins that cover figures and text that's cut off.
- The time of a key, with the exact figures open. It was 0.2 seconds for Borderline and up to 3.6 at the limits, and a range never doubled it.

### Bug

**1. A slip can bring back, and save, a cutoff that she has since replaced with the slider.**

- Input: on Borderline, type 87.54 as the expected cutoff, and press Tab. Drag the cutoff's slider a little to the right, bring it back to 88 without letting go, and then let go. The field, the advice and her saved numbers now have 88. Select the field's text, and type "x" or delete it.
- Right answer: the results stay at 88, and so do her saved numbers. README.md says that a field that can't be read "counts as the last number that she finished there, whether she typed it, slid to it or chose a marking scheme".
- What it did: under the usual warning, the advice went back to "your chance of reaching 87.54". That was saved in place of 88, so a reload opened with 87.54 and no warning. If she lets go at 89, that's kept as it should be.

### For the owner to decide

README.md or the ticket allows each of these, but each could mislead her.

- **A link that loses its last digit gives other advice, with no notice.** Take Far behind with a three-option accuracy of 35. The whole link says to guess all 30, for 31.9%. Without its last character, it says to guess 10, for 4.3%.
- **An average can be rounded across the cutoff, even when it's her only possible score.** Take UPPSC's marking, 50 sure questions at 100%, no doubtful ones and a cutoff of 66.67. The page says "You attempt 50, which is too few to reach 66.67. Your average is 66.67." There's no strip for a single score, so she sees 66 2/3 as her own score only by pointing at the bar or opening the exact figures.
- **A published cutoff that was itself rounded can turn a certain pass into advice to guess.** Give that exam 10 two-option questions at 50% and 10 three-option ones at 27%. At 66.67, her sure answers have 0%, and she's told to guess 11, for 95.7%. At 66 2/3, she's already through.
- **A penalty that's typed in marks is taken as a share.** On Borderline, typing 0.66 for what a wrong answer costs makes it cost 1.32, and her best chance reads 47.3% in place of 80.8%. The label and the hint do say so.
- **Leaving a sure question blank is never tried, though it can help.** With 45 at 95%, nothing doubtful and a cutoff of 88, she's given 9.9%. Attempting 44 gives 10.5%.

### Blemishes

- On a phone, with no range, the exact figures' Result column cuts "Falls short" to "Falls sh…". Borderline shows it at 390 pixels.
- If her one two-option question is to be left, the advice begins "Attempt not the one you’ve narrowed to two options".
