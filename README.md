# Is Guessing Worth It

This is a calculator for exams with negative marking. It tells a candidate how many of her doubtful questions to attempt, for the best chance of clearing a cutoff. It's a web page that runs in her browser, with no server.

## Run it

It's written in Stet, whose pages are experimental, and it has been tried only in Chromium. You need Stet, and Node 22.15 or later. Run this command, and open the address that it prints.

    stet run --watch

## Get advice

Say that you're sitting UPSC's paper, and expect a cutoff of 88. Enter these numbers, or press **Borderline** to fill them in.

| Field | Enter |
|-|-|
| Sure of | 45, with an accuracy of 95 |
| Down to two | 12, with an accuracy of 50 |
| Down to three | 16, with an accuracy of 27 |
| Expected cutoff | 88 |
| Give or take | 0 |
| Marks per question | 2 |
| Penalty, as a share of that | 1/3 |

The page answers as you type:

> **Yes, but only 15 of your 28 doubtful questions.**
>
> Attempt all 12 you’ve narrowed to two options, and 3 of the 16 you’ve narrowed to three options. That lifts your chance of reaching 88 from 9.9% to 80.8%.
>
> Playing for marks would raise your average from 92.16 to 92.85, but cut your chance from 80.8% to 70.9%.

If you aren't sure of the cutoff, change Give or take to 5. The advice is then for a cutoff of 83 to 93, and it's to attempt just the 12, for a chance of 73.0%.

A *plan* is a number of two-option guesses and a number of three-option ones. Below the advice is a grid of every plan, with ★ on the best chance, ◆ on the best average and ● on the sure answers alone. Pick a plan with a click or the arrow keys to see its spread of scores. Further down, you can see how the plans hold up if the cutoff moves.

On a phone, a wide grid has only shades and pins, and a tap on a square gives its figures.

Your numbers are kept in your browser as you type, and **Copy link** shares them.

## Rules that must always hold

- Scores are exact fractions. Chances are counted, with no random trials, and they total one.
- If her sure answers guarantee the cutoff, or the top of her range, no guess is recommended.
- With a range, a plan's chance is exactly the average of its chances over that range, so it lies between its chances at the two ends.
- With a give or take of 0 there's no range, and every result is for the exact cutoff.
- No score, and no average outside the grid's squares, is ever rounded across her cutoff or an end of her range.
- A link opens its own numbers, or says that it couldn't. Opening one never changes what she has saved.
- Scrolling never changes her numbers or what she has saved, even if the swipe starts on a slider.

## The other rules

### The form

- The penalty is a share of a question's marks, so with 2 marks and a penalty of 1/3, a wrong answer scores −2/3. The buttons for UPSC and the others only fill in a usual marking scheme, which she should check against her exam's notice.
- A number means exactly what's typed, so 0.33 is 33/100, and 66 2/3 misses a cutoff of 66.67. If a published cutoff was rounded, she has to type the fraction. Her fields, links and saved numbers keep what she typed.
- The form takes up to 200 sure questions and 50 of each doubtful kind, with accuracies in whole percentages.
- Marks go up to 100, the cutoff to 10,000, and give or take from 0 to 100. Those and the penalty can be fractions, so their fields ask for a phone's whole keyboard. Each part may have six digits, and no denominator may be over 1,000.
- While a field can't be read, a warning shows, and it counts as the last number that she finished there. The other fields still update the results, and are saved.
- She finishes a number by leaving its field, pressing Enter, sliding to it or choosing a marking scheme, even if the knob or the text ends where it began.
- A finger moves a slider only by dragging it sideways. The results follow, and the number is saved when she lifts her finger. An interrupted drag brings her number back. A click on the track moves the slider, but a tap doesn't.

### The advice

- A score that equals the cutoff passes. Answers are independent of each other.
- Sure answers keep their accuracy, and are always attempted. Below 100% they guarantee no marks.
- She's "already through" just when her sure answers are certain to reach the cutoff, or the top of her range. Otherwise, guesses are recommended where they strictly improve her chance.
- Equal chances go to the plan with fewer guesses, then to the better average, and last to fewer two-option guesses. Equal averages go to the better chance, and then follow the same order.
- If every plan's chance is zero, the best average is recommended, under the headline "No plan reaches 88." or "No plan scores above 83."
- If the best chance is above zero and below 1%, only the headline changes, to "Reaching 88 is a long shot." or "Reaching a cutoff of 83 to 93 is a long shot." That holds even with nothing to guess, and for 0.99%, which is written "1.0%".

### A range of cutoffs

- Give or take makes a range, so 88 give or take 5 is 83 to 93. The real cutoff is equally likely to be anywhere in it, not only at whole marks, whatever she scores. It isn't trimmed, even below zero.
- A score at or above the top "Clears", and one at or below the bottom "Falls short". One in between "May clear", and clears the share of the range that lies below it.
- A plan's chance adds up each score's chance times its share. That's the chance everywhere on the page, and it decides ★. Its exact value is written in its lowest terms.
- Each card also gives its plan's chance at each end, and the selected plan's sentence says how many right answers reach each. There an end is an exact cutoff, so a score that equals the bottom reaches it.
- Both charts draw the whole range as a band, if her top score reaches its bottom. Otherwise its label points off the chart, as an unreachable cutoff's does.
- The grid has no staircases, which are its lines where one more answer has to be right. "If the cutoff moves" is still for exact cutoffs, and its table adds both ends, even below zero.

### How numbers are written

- A cutoff, a give or take, a range's ends, the penalty's hint and the column "Exactly" are written exactly. That's in decimals if three places are enough, with no zeros added, as in 88 and 85.999, and otherwise as a fraction.
- A score or an average is written to the nearest hundredth, with a half going away from zero, so 88 is 88.00 and −5/8 is −0.63.
- It's written exactly instead if rounding would change whether it reaches the cutoff, so 66 2/3 stays a fraction beside 66.67. With a range, that goes for reaching either end, and for being above the bottom.
- Under "Average score", the grid's squares have the nearest whole number, and its legend is written as any average is.

### Saved numbers and links

- If she edits an example, a link or another tab's form, that becomes her numbers, and **Earlier numbers** steps back through the sets that were replaced. Each takes about 200 bytes, and the page can't delete them.
- That button stays in one place, at every width from 320 to 1,920 pixels. At the oldest set its place is left empty, so one press too many does nothing.
- A link is damaged if it names any of the form's fields, and one is missing or can't be read. Other parameters count for nothing.
- Only `give_or_take` may be missing, so older links and older saved numbers open with 0 and no notice. A copied link has it before the questions, so a cut that loses it damages the link.
- A damaged link opens her own numbers, or else the first example, under a notice that says which. She sees it without scrolling, on a phone too. It goes once she changes a number or chooses a set, and a reload doesn't bring it back. A slip that only marks a field leaves it there.
- **A link that's cut inside its last number can look whole.** If `threes_accuracy=35` loses its 5, it opens with 3% and no notice. One that's cut inside its first field's name counts as no link.

### Screens, paper and speed

- No pin in the grid covers a figure, a row's or a column's number, or another pin, at any width. Short rows are made taller beside a pin.
- The strip's caption, "All scores", and the worst and best scores beside it fit a phone.
- In high contrast, and in print without background graphics, the spread keeps its bars, strip and swatches. Bars that clear are solid, those that may clear are striped, and the rest are grey. Every card can be read, and the selected one is filled in high contrast and outlined in print.
- **The grid has no shades in high contrast or in print,** and no staircases in high contrast. It keeps its figures and pins. That's a settled limit.
- On a desktop, a key takes about a tenth of a second for a usual paper, and two seconds near the form's limits. However wide a range is, it at most doubles that.

## What's proved

These hold for every input, whenever the calculation finishes. The proofs take as their definitions how cases are counted (`ways_exactly`), what answers score (`parts_scored`), how much of a range a score clears (`steps_cleared`) and what a text stands for (`written_value`).

**The form** (reading.stet, entries.stet, worksheet.stet)

- Reading it never crashes. A number within the limits is accepted, is read as its exact value, and goes to its own place in the exam.
- She's warned just when some field can't be read. The exam has each number that can be read, and an earlier one for each that can't.

**Scores and chances** (marking.stet, tally.stet, range.stet, exam/, grid.stet, spread.stet, what_if.stet)

- A score passes just when it's at least the cutoff. A range's ends are exact, and each score clears, may clear or falls short as the rules say, with an exact share.
- The grid has every plan, with its exact average and its exact chance. Without a range, it has the number of right answers that each needs. With one, each chance is the average over the range, and lies between those at its ends.
- A plan's spread has every score that can happen and no other, once each and in order. Each score is exact, as are its chance and the chance of that score or better. The chances total one.
- A plan's chance at any other cutoff is exact too.

**The advice** (advice.stet, wording.stet)

- The three plans that are compared are in the grid, and "Sure answers only" has no guesses.
- No plan has a better chance than the recommended one, or a higher average than the best average. Ties are broken as the rules say, and the two plans differ just when the second averages strictly more.
- She's judged to be through just when the rules say, and then no guess is recommended. If her sure answers have any chance, guesses are recommended only when they strictly improve it.
- The cutoff is judged out of reach just when no plan can reach it, or score above the bottom of her range. Then the best average is recommended.
- The headline says "long shot" just when the rules say, and never says "Yes" to such a chance.

**The figures** (chance.stet, heatmap.stet, writing.stet)

- A chance is written as 100 just when it's certain, and as 0 just when it's impossible. Any other is rounded to the nearest figure, or written like "<1" or ">99".
- Each square has its own plan's chance, and the grid's legend is for the worst plan and the best, compared exactly.
- The expected cutoff and the column "Exactly" are written exactly. A score or an average is rounded as the rules say, so what she reads reaches her cutoff or a range's end just when the real number does. Claims in app.stet allow the rounding functions no other use, except in the grid's squares and the hints on what a guess is worth.
- **That last proof has a gap.** Writing a negative number or a very fine fraction is only tested. A score is that fine only if the marks and the penalty are both in thousandths, and an average if their denominators multiply to 10,000 or more, as for 1.33 and 0.33.

**Links and earlier numbers** (opening.stet, keeping.stet)

- A link opens its own numbers or gets a notice, and a readable one never gets a notice. The notice is right about whose numbers she has instead.
- Numbers that are moved to the list of earlier sets come first in it, and it loses no set but the one that she's editing.

## What's only tested

The tests compare the chances with a slow model that marks every possible answer sheet, and the page with answers that were worked out separately. They alone show these things:

- The calculation doesn't overflow, and keeps enough running totals for a range. Both are also checked as it runs, so a fault would stop it and not give a wrong figure.
- Each field edits its own entry, and the warning is drawn. A field that can't be read falls back on the last number that she finished.
- The results are for the current exam. Each label has its own plan, and each figure is in its right place, for her current cutoff or the right end of her range.
- The sentences are right, including the one that says how many questions to attempt, and so is every headline but the long shot's.
- A range's ends, a chance's lowest terms, the grid's legend and its averages are written correctly, and each number has the right decimal places.
- The nearby cutoffs are listed and written correctly, with the right plan leading at each.
- The examples are right, and a marking scheme is recognized.
- Links are written, and found in the address. An older link gets its 0, and every damaged one gets the notice, which shows and goes when it should.
- Her numbers are saved and become an earlier set at the right times, and she can get each set back, even with two tabs or from an older page.
- Scrolling changes nothing. That's with Chromium's emulated touch, and no real phone has been tried.
- Everything is drawn in its place, in a sample of exams and widths. Positions, heights and shades use floating point, and no advice depends on them.
- The advice and the spread show in high contrast and in print. That's only for Borderline at 1,280 pixels, with and without a range. The high contrast is Chromium's emulation, and for print the test removes the backgrounds itself.

## What's only checked by eye

- The only printout that has been looked at is Chromium's PDF without background graphics. Real paper and Windows' own contrast themes haven't been tried.
- In those modes, no test checks that the bars are easy to tell apart, or how a selected card looks under the pointer or with the focus.
- No test checks that a wide grid drops its figures on a phone.
- The time that a key takes is only measured by hand. At worst, a range took just under twice as long.

## Work on it

The tests also need Chromium and Python 3.10.

    stet prove --thorough             # proves its claims
    stet test --thorough --scripts    # runs its tests
    stet release                      # writes the site to site/dist

The rules are plain functions in site/src, where exam.stet is the place to start, and app.stet lays out the page. Under it, state/ has the page's vars, views/ has the views and their styles, and proofs/ has the longer lemmas. site/style.css has the shared styles, and lists where high contrast and print are handled. Tests are beside what they test, and the page tests share views/helpers.tests and views/gestures.tests.

The page uses Stet's look, icons and toasts, and extra/data_table for the two tables of figures. It leaves out these parts:

- The grid of plans doesn't use **extra/data_table,** since it's a heat map whose 51 columns have to shrink to fit, with nothing to sort, filter or edit. Its keys move in two directions, where **widgets/list_keys** follows one list.
- The grid's switch doesn't use **widgets/tabs,** since it only recolours one picture. It's the look's segmented buttons.
- A chart doesn't use **widgets/tooltips.** Its readout is a line of text beside it, which also works under a finger.
