# Is Guessing Worth It

A calculator for exams with negative marking. It finds how many doubtful questions to attempt, for the best chance of clearing a cutoff. It runs in the browser, with no server.

Enter how many questions you're sure of, how many you've narrowed to two or three options, your accuracy on each kind, and the cutoff that you expect, give or take a few marks if you like. The page then shows:

- what to attempt, and what playing for the best average would cost you;
- a grid of every plan, with ★ on the best chance and ◆ on the best average;
- the spread of scores for any plan that you pick there, by a click or the arrow keys;
- how the plans hold up if the cutoff moves.

Your numbers are kept in your browser as you type, and **Copy link** shares them. If you edit an example, a friend's link or another tab's form, that becomes your numbers, and **Earlier numbers** steps back through those that it replaced.

It's written in Stet, whose pages are experimental, and has been tried only in Chromium. These need Node 22.15 or later, and the tests need Chromium and Python 3.10:

    stet run --watch                  # serves the page
    stet prove --thorough             # proves its claims
    stet test --thorough --scripts    # runs its tests
    stet release                      # writes the site to site/dist

## Its rules

Scores are exact fractions. Chances are counted, with no random trials, and total one. If the sure answers guarantee a pass, no guess is recommended.

**A score or an average is written** to the nearest hundredth, with a half going away from zero. So 85 1/3 is 85.33, 88 is 88.00 and −5/8 is −0.63. The table of exact figures also gives each score "Exactly", as a cutoff is written.

- **No score, and no average outside the grid's squares, is ever rounded across her cutoff.** If its two decimals would reach the cutoff and the number itself doesn't, or the other way round, it's written exactly, so 66 2/3 stays a fraction beside 66.67. With a range that goes for each end, and also where the decimals would be above the bottom and the number isn't, or the other way round.
- Under "Average score", the grid's squares have the nearest whole number, and its legend follows the rule above.
- A cutoff, an end of her range and the numbers in the penalty's hint are written exactly. That's in decimals if three places are enough, with no zeros added, as in 88, 87.5 and 87.545, and otherwise as a fraction.
- Her fields, links and saved numbers keep what she typed.
- The strip's caption, "All scores", and the worst and best scores beside it fit a phone.

**Give or take** turns the expected cutoff into a range, so 88 give or take 5 is 83 to 93. It's from 0 to 100 marks, and is written as a cutoff is. These must always hold:

- With a range, a plan's chance is exactly the average of its chances over that range. So it's never above its chance at the bottom, or below its chance at the top.
- If the sure answers guarantee the top of the range, no guess is recommended.
- With 0 there's no range, and every score, chance and recommended plan is for the exact cutoff.

When there's a range:

- The real cutoff is equally likely to be anywhere in it, not only at whole marks, whatever she scores. The range isn't trimmed, even below zero.
- A score at or above the top "Clears", and one at or below the bottom "Falls short". One in between "May clear", and clears the share of the range that lies below it. A plan's chance adds up each score's chance times its share. That's the chance everywhere on the page, and it decides ★.
- She's "already through" just when her sure answers are certain to reach the top. If they're certain only of less, guesses are recommended where they strictly improve her chance.
- If every plan's chance is zero, the headline is "No plan scores above 83.", and the best average is recommended. A long shot is "Reaching a cutoff of 83 to 93 is a long shot."
- The ends are written exactly, so 88 give or take 2.001 starts at 85.999, and 88 give or take 1/3 at 87 2/3.
- Each card also gives its plan's chance at each end, and the selected plan's sentence says how many right answers reach each. There an end is an exact cutoff, so a score that equals the bottom reaches it.
- Both charts draw the range as a band. It's drawn whole if her top score reaches its bottom. Otherwise its label points off the chart, as an unreachable cutoff's does.
- The grid has no staircases. "If the cutoff moves" is still for exact cutoffs, and its table also has both ends, even one that's below zero.
- The exact chance is written in its lowest terms, since its denominator is no longer a number of cases.
- A key takes at most twice as long as it does with 0, however wide the range is.

**Scrolling never changes her numbers, or what she has saved,** even if the swipe starts on a slider or its knob.

- A finger moves a slider only by dragging it sideways. The results follow, and the number is saved when she lifts her finger. If the drag is interrupted, her number comes back.
- A tap on a slider's track doesn't move it, since a tap also stops a page that's scrolling. A click with a mouse does.

A link opens its own numbers, or says that it couldn't. Opening one never changes what she has saved.

- A link is damaged if it names any of the form's fields, and one or more is missing or can't be read. Other parameters count for nothing.
- Only `give_or_take` may be missing, since older links don't have it. Those links, and numbers that were saved before there was a range, open with 0 and no notice. A copied link has it before the questions, so a cut that loses the range damages the link.
- A damaged link opens her own numbers, or the first example if she has none, under a notice that says which. She sees it without scrolling, on a phone too. It goes once she changes a number or chooses a set, and a reload doesn't then bring it back. A slip that only marks a field leaves it there.
- **A link that's cut inside its last number can look whole.** If `threes_accuracy=35` loses its 5, the link opens with an accuracy of 3%, and no notice. One that's cut before the end of its first field's name counts as no link at all.

SPEC.md leaves the rest open, and it's settled as follows:

- **The penalty is a share of the question's marks,** as UPSC states it. With 2 marks and a penalty of 1/3, a wrong answer scores −2/3. A typed 0.33 means 33/100.
- **Sure answers keep their accuracy,** and are always attempted. Only what's certain is a guarantee. Below 100% they guarantee no marks, so guesses may still be recommended.
- **A cutoff means exactly what's typed,** so a score of 66 2/3 misses 66.67. If a published cutoff is a rounded score, she has to type the fraction.
- **Earlier numbers stay,** with no way to delete them on the page. They take about 200 bytes a set.
- **The button Earlier numbers stays where it is** for as long as there's an older set, at every width from 320 to 1,920 pixels. At the oldest set its place is left empty, so one press too many does nothing.
- A score that equals the cutoff passes. Answers are independent of each other.
- Equal chances go to the plan with fewer guesses, then to the better average, and last to fewer two-option guesses. Equal averages go to the better chance, and then follow the same order.
- If no plan can pass, the page says so, and recommends the best average.
- If the best chance is above zero and below 1%, compared exactly, the headline is "Reaching 88 is a long shot.", with her own cutoff. That holds even with nothing to guess, and for 0.99%, which is written "1.0%". The plan and the sentences under the headline are as for any other chance.
- It takes up to 200 sure questions and 50 of each doubtful kind, with accuracies in whole percentages. Near those limits each key takes about two seconds on a desktop, against a tenth of one for a usual paper. Marks go up to 100 and the cutoff to 10,000, and no denominator may be over 1,000. Each part of a mark, a penalty, a cutoff or its give or take may have up to six digits.
- The cutoff, its give or take, the marks and the penalty can be fractions, so on a phone their fields ask for the whole keyboard.
- While a field can't be read, a warning shows, and that field counts as the last number that she finished there, whether she typed it, slid to it or chose a marking scheme. That holds even if the knob or the text ends where it began. The other fields still update the results, and are saved.
- No pin in the grid covers a figure, a row's or a column's number, or another pin, on a wide screen or a phone. Short rows are made taller beside a pin, to leave room for it.
- **In high contrast, and in print without background graphics,** the spread keeps its bars, its strip and its swatches. Bars that clear are solid, those that may clear are striped, and those that fall short are grey. Every card can be read, and the selected one is filled in high contrast and outlined in print.
- The grid has its figures and pins in high contrast and in print, but no shades, and in high contrast no staircases. That's a settled limit.
- On a phone, a wide grid has only shades and pins, and a tap on a square gives its figures.
- The buttons for UPSC and the others only fill in a usual marking scheme. Check it against your own exam's notice.

## What's proved

These hold for every input, whenever the calculation finishes. Reading the form is proved never to crash. That the rest finishes without overflow is tested at the limits, and checked as it runs, so an overflow would stop it and not give a wrong figure.

The proofs cover the figures and the choice of plan. That the page shows each in its right place is only tested. So are its sentences, including the one that says how many questions to attempt, except where a rule below names one.

**The form** (fraction.stet, entries.stet, worksheet.stet)

- A typed whole number, decimal, fraction or mixed number is read as its exact value, and goes to its own place in the exam.
- Numbers that are written within the limits above are accepted.
- She's warned just when some field can't be read. With no warning, the exam has exactly the numbers in the form.
- With a warning, the exam has each number that can be read, and an earlier one for each that can't. That this is the last number that she finished there is only tested.

**Scores and chances** (marking.stet, tally.stet, range.stet, exam.stet, grid.stet, spread.stet, what_if.stet)

- A number of right and wrong answers counts as a pass just when its exact score is at least the cutoff.
- The grid has every plan. Each has an average that's exactly the mean of its scores. With a give or take of 0, each has its exact chance of passing, and the number of right answers that it needs.
- A range's ends are exactly the cutoff less and plus the give or take. With a range, each plan's chance adds up each score's chance times its share. That's exactly the average of its chances at the cutoffs in the range, and lies between its chances at the two ends.
- Each score clears, may clear or falls short as the rules above say, and its share is exact.
- A plan's spread has every score that can happen and no other, once each and in order. Each score is exact, as are its chance and the chance of that score or better. The chances total exactly one.
- A plan's chance at any other cutoff is exact too.

**The advice** (advice.stet, wording.stet)

- The three plans that are compared are in the grid, and "sure answers only" has no guesses.
- No plan has a better chance than the recommended one, or a higher average than the best average. Ties are broken as the rules above say.
- If the sure answers guarantee a pass, or the top of her range, no guess is recommended. If they have any chance at all, guesses are recommended only when they strictly improve it.
- She's judged to be already through just when her sure answers are certain to reach the cutoff, or the top of her range.
- The cutoff is judged out of reach just when no plan can reach it, or score above the bottom of her range. Then the best average is recommended.
- The recommended plan and the best average are different plans just when the second averages strictly more.
- The headline calls her cutoff a long shot just when the recommended plan's chance is above zero and below 1%. So it never says "Yes" to such a chance.

**The figures** (chance.stet, heatmap.stet, fraction.stet, wording.stet)

- A chance is written as "100%", or "100" in a square of the grid, just when it's certain, and as "0%" or "0" just when it's impossible. Any other is rounded to the nearest figure, or written like "<1" or ">99".
- Each square has its own plan's chance, and the grid's legend is for the worst plan and the best, compared exactly. The figures in the legend, and in the squares under "Average score", are only tested.
- The expected cutoff is written exactly, and so is a score in the column "Exactly".
- A score or an average is written to the nearest hundredth, with a half going away from zero.
- It's written exactly instead, just when rounding would take it across her cutoff or an end of her range. So the number that she reads reaches each of those just when the real one does. A claim in app.stet keeps the page from using the rounding functions any other way, except for the grid's squares and the hints on what a guess is worth.

Those last three rules have one gap. The writing of a negative number is only tested, as is that of a very fine fraction. For a score, that needs both the marks and the penalty to be in thousandths. For an average, it needs their denominators to multiply to 10,000 or more, as those of 1.33 and 0.33 do.

**Links** (opening.stet)

- A link opens its own numbers or gets a notice, and a link that can be read never gets one. The notice is right about whether she has her own numbers or the example instead.
- It's only tested that every damaged link gets the notice. So are finding the fields in the address, giving an older link its 0, and showing the notice and taking it away.

**Her earlier numbers** (keeping.stet)

- When saved numbers are moved to the list of earlier ones, they come first in it, and it loses no other set but the one that she's editing. When to move them, and getting them back, are only tested.

The proofs take as their definitions how cases are counted (`ways_exactly`), what answers score (`parts_scored`), how much of a range a score clears (`steps_cleared`) and what a text stands for (`written_value`).

## What's only tested

- That the page joins those parts up: each field edits its own entry, a number counts as finished when she leaves its field or presses Enter there, slides to it or presses a marking scheme, the warning is drawn, each label such as "Best chance" has its own plan, and the results are worked out from the current exam. Three tested claims in state/results.stet are checked after each event in the page tests, and one test compares an edited page with a fresh one.
- How negative numbers, very fine fractions and a range's ends are written, how many decimal places a number gets, and putting an exact chance in its lowest terms.
- That the readout, the strip, the table, the cards, the sentences and the grid's legend each write the right score or average, beside her current cutoff.
- That the cards, the sentences and the charts use the right end of the range.
- That a row of the grid keeps enough running totals for a range. That's also checked on every use, so too few would stop the calculation and not give a wrong figure.
- Which nearby cutoffs are listed, how they're written, and which plan is marked as leading at each.
- The sentences, and every headline but the long shot's, including those that say she's already through or that no plan can pass.
- The examples, writing links, and recognizing a marking scheme, which needs fractions in their lowest terms.
- Saving. One test draws sessions in two tabs, and checks that she can get back each set of numbers that she made. Two others damage each field of a link and cut it at each character, and check that she's told and that nothing is saved. Two more start from what the page saved before it had a range.
- Scrolling. The tests swipe from each slider along several paths, and from the form's other controls, and check that nothing changes or is saved. That's with Chromium's emulated touch, and no real phone has been tried.
- Everything that's drawn. Positions, heights and shades use floating point, and no advice depends on them. The pins are measured in Chromium, in seven grids at widths from 320 to 1,920 pixels, a band's labels for six ranges from 320 to 1,280, the strip's caption and scores at 320, and the place of Earlier numbers at over 30 widths from 320 to 1,920, with a touch screen and without.
- High contrast and print. test/contrast_and_print.py reads Borderline's pixels, with and without a range, at 1,280 pixels wide. It checks that each bar, swatch and meter is painted, that the bars peak where they should, that the three kinds of score look different, that the words in the advice and the spread can be read, and that the selected card stands out. Its high contrast is Chromium's emulation, light and dark, and for print it removes the backgrounds itself.

**Only checked by eye:** a real printout, which was Chromium's PDF without background graphics; that the bars in these modes are easy to tell apart; and a selected card under the pointer or with the focus. Windows' own contrast themes and real paper haven't been tried.

The time that a key takes is only measured by hand. In Chromium, over 22 exams, a range took about as long as 0 for a usual paper, and less for the slowest ones. The worst was just under twice as long, in a largest grid that's all zeros at the exact cutoff, where most of the extra time goes on painting its colours.

The grid, with and without a range, and the chances at nearby cutoffs are also compared with a slow model that marks every possible answer sheet. Page tests read back the figures, bars and lines, and compare them with answers that were worked out separately.

## The code

The files in site/src are the rules and other plain functions, apart from app.stet, which lays the page out. Its vars are in site/src/state. The views are in site/src/views, and the longer lemmas in site/src/proofs.

It uses Stet's look, icons and toasts, and extra/data_table for the two tables of figures. It leaves out these parts:

- **extra/data_table, for the grid of plans.** That's a heat map whose 51 columns have to shrink to fit, with nothing to sort, filter or edit. Its keys move in two directions, where **widgets/list_keys** follows one list.
- **widgets/tabs.** The grid's switch recolours one picture, so it's the look's segmented buttons.
- **widgets/tooltips.** A chart's readout is a line of text beside it, which also works under a finger.
