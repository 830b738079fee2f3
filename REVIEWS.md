# Reviews

## 2027-01-08, at 6192293

One small bug was found. No chance, score or recommended plan was wrong.

### What was tried

All of it was on the built page, in Chromium.

- 410 drawn exams, typed or opened by link, against a separate model in exact fractions. They had ties, cutoffs on and beside a score, ranges, accuracies of 0% and 100%, denominators up to 1,000, and 20 were at or near the largest size. The cards, the grid of chances, the exact chance, the strip and both tables agreed, as far as their rows were drawn.
- Pointing at each bar, beside cutoffs that two decimals would round a score across.
- 25 sessions in two tabs, with examples, links, slips, reloads, Back and Earlier numbers. No set of numbers was lost, nor was one when storage was full.
- Links with a field that's repeated, empty or badly encoded.
- 135 exams at seven widths from 320 to 1,920 pixels, looking for pins that cover figures and text that's cut off.
- The time of a key, with the exact figures open. It was 0.2 seconds for Borderline and up to 3.6 at the limits, and a range never doubled it.

### Bug

**1. A slip can bring back, and save, a cutoff that she has since replaced with the slider.**

- Input: on Borderline, type 87.54 as the expected cutoff, and press Tab. Drag the cutoff's slider a little to the right, bring it back to 88 without letting go, and then let go. The field, the advice and her saved numbers now have 88. Select the field's text, and type "x" or delete it.
- Right answer: the results stay at 88, and so do her saved numbers. README.md says that a field that can't be read "counts as the last number that she finished there, whether she typed it, slid to it or chose a marking scheme".
- What it did: under the usual warning, the advice went back to "your chance of reaching 87.54". That was saved in place of 88, so a reload opened with 87.54 and no warning. If she lets go at 89, that's kept as it should be.

### For the owner to decide

README.md or the ticket allows each of these, but each could mislead her.

- **A link that loses its last digit gives other advice, with no notice.** Take Far behind with a three-option accuracy of 35. The whole link says to guess all 30, for 31.9%. Without its last character, it says to guess 10, for 4.3%.
- **An average can be rounded across the cutoff, even when it's her only possible score.** Take UPPSC's marking, 50 sure questions at 100%, no doubtful ones and a cutoff of 66.67. The page says "You attempt 50, which is too few to reach 66.67. Your average is 66.67." There's no strip for a single score, so she sees 66 2/3 as her own score only by pointing at the bar or opening the exact figures.
- **A published cutoff that was itself rounded can turn a certain pass into advice to guess.** Give that exam 10 two-option questions at 50% and 10 three-option ones at 27%. At 66.67, her sure answers have 0%, and she's told to guess 11, for 95.7%. At 66 2/3, she's already through.
- **A penalty that's typed in marks is taken as a share.** On Borderline, typing 0.66 for what a wrong answer costs makes it cost 1.32, and her best chance reads 47.3% in place of 80.8%. The label and the hint do say so.
- **Leaving a sure question blank is never tried, though it can help.** With 45 at 95%, nothing doubtful and a cutoff of 88, she's given 9.9%. Attempting 44 gives 10.5%.

### Blemishes

- On a phone, with no range, the exact figures' Result column cuts "Falls short" to "Falls sh…". Borderline shows it at 390 pixels.
- If her one two-option question is to be left, the advice begins "Attempt not the one you’ve narrowed to two options".

## 2027-01-08, at 9737603

This review looked where the one above didn't, and found three bugs. The first loses a saved number. No figure was wrong for the numbers in the form. The code hasn't changed, so the bug above is still open.

### What was tried

All of it was on the built page, in Chromium. Touch and high contrast were emulated, and no real phone was used.

- 200 drawn exams against a separate exact model, for what's drawn: the bars' places, heights and colours, the cutoff's line and band, the line to compare, and the graph of cutoffs with its readout. The grid's averages and the squares that clicks and keys pick were checked too. All agreed, and the advice's sentences were read for sense.
- Scrolling the exact figures to their end, with up to 236 rows, and changing the exam while they're scrolled. No row was missing.
- Taps and swipes, pressing a button twice, undo, and whether the sliders follow the fields. Back was tried with and without the browser's cache of pages.
- 54 odd texts, such as "४५", "66⅔", "87,54", "+45" and "1/3rd". Each was read rightly or marked.
- Storage that's blocked or damaged, and 2,000 earlier sets. Copy link from a subfolder, from index.html and over plain HTTP.
- Dark mode, high contrast, printing, and a processor that's six times slower.

### Bugs

**1. On a phone, scrolling the form can change one of her numbers, and save over it.**

- Input: on a touch screen of 390 by 800 pixels, take Borderline and type 87.54 as the expected cutoff. Put a finger on the middle of the cutoff's slider, away from its knob, and swipe straight up to scroll.
- Right answer: the page scrolls, and her cutoff stays 87.54, with 15 guesses for 80.8%. She has to scroll past five sliders to reach the advice, and two of them span the form.
- What it did: the page scrolled, and the cutoff became 73, with 13 guesses for 99.9%. That was saved. A reload opened with 73 and no Earlier numbers, so 87.54 was gone.
- The same swipe on Give or take made it 50, and the headline "Yes. Guess every doubtful question." On the sure accuracy, it turned 95% into 55%. On a friend's link, it made that link her numbers, and moved her own to Earlier numbers.
- A bare slider in Chromium moves under such a swipe too. It counts here because the change is saved at once, with no way back.

**2. In high contrast or in print, the spread of scores has no bars, and shows only another plan's line.**

- Input: open Borderline with forced colours on, light or dark, as in Windows' contrast themes. Or print it without background graphics, which is the default.
- Right answer: the bars of 12 + 3, which peak at 16.5%. SPEC.md says that the page draws the full spread of possible scores.
- What it did: the bars, the strip and the swatches for "Clears" and "Falls short" couldn't be seen. Under the badge "12 two-option + 3 three-option", the only curve was that of 12 + 16, which peaks below 15%. The legend does still name it as the best average.
- In high contrast, the selected card's plan can't be read either. "12 two-option + 3 three-option" is white on white, or black on near black.

**3. At some widths, pressing Earlier numbers twice goes back to where she began.**

- Input: at 390 pixels, choose Borderline and type 1 for "Down to two". Do the same with 2, 3 and 4. Press Earlier numbers, and keep pressing the same spot.
- Right answer: 3, 2 and 1, as at 1,440 pixels. README.md says that the button steps back through the sets that were replaced.
- What it did: 3, 4, 3, 4, 3. After the first press, My numbers is where Earlier numbers was. That's so at 768 and 900 pixels too, and at 1,024 the second press hits nothing. Nothing is lost, and following the button as it moves avoids it.

### For the owner to decide

- **On a phone, a usual grid can have no figures.** Far behind, with 20 three-option questions, has only shades and pins at each width tried from 320 to 412 pixels. So does Borderline at 320. It's deliberate, and a tap gives a square's figures, but README.md doesn't mention it.
- **A slow phone may lag on a paper of ordinary size.** With the processor six times slower, a key took 0.7 seconds on Borderline. It took 3.3 with UPPSC's marking, 70 sure questions, 30 two-option and 40 three-option.
