# Is Guessing Worth It

A calculator for exams with negative marking. It finds how many doubtful questions to attempt, for the best chance of clearing a cutoff. It runs in the browser, with no server.

Enter how many questions you're sure of, how many you've narrowed to two or three options, your accuracy on each kind, and the cutoff that you expect. The page then shows:

- what to attempt, and what playing for the best average would cost you;
- a grid of every plan, with ★ on the best chance and ◆ on the best average;
- the spread of scores for any plan that you pick there, by a click or the arrow keys;
- how the plans hold up if the cutoff moves.

Your numbers are kept in your browser, and **Copy link** shares them. An example or a friend's link replaces them only if you edit it.

It's written in Stet, whose pages are experimental, and has been tried only in Chromium. These need Node 22.15 or later:

    stet run --watch                  # serves the page
    stet prove --thorough             # proves its claims
    stet test --thorough --scripts    # runs its tests
    stet release                      # writes the site to site/dist

## Its rules

Scores are exact fractions. Chances are counted, with no random trials, and total one. If the sure answers guarantee a pass, no guess is recommended.

SPEC.md leaves the rest open, so it was decided here:

- **The penalty is a share of the question's marks,** as UPSC states it. With 2 marks and a penalty of 1/3, a wrong answer scores −2/3. A typed 0.33 means 33/100.
- **Sure answers have an accuracy too,** and are always attempted. Below 100% they guarantee no marks, so guesses may still be recommended.
- A score that equals the cutoff passes. Answers are independent of each other.
- Equal chances go to the plan with fewer guesses, and then to the better average. Equal averages go to the better chance.
- If no plan can pass, the page says so, and recommends the best average.
- It takes up to 200 sure questions and 50 of each doubtful kind, with accuracies in whole percentages. Near those limits an update takes a second or more. Marks go up to 100 and the cutoff to 10,000, and no denominator may be over 1,000.
- The buttons for UPSC and the others only fill in a usual marking scheme. Check it against your own exam's notice.

## What's proved

These hold for every exam, whenever the calculation finishes. That it finishes without overflow is tested at the limits, and not proved.

- A number of right and wrong answers counts as a pass just when its exact score is at least the cutoff (marking.stet).
- The chance of each number of right answers is the exact one, and those chances total exactly one (tally.stet, spread.stet).
- The grid has every plan, each with its exact chance of passing (grid.stet).
- The recommended plan is in the grid, and none has a better chance. None has a higher average than the one that's marked as the best average, though working out an average is only tested (advice.stet).
- If the sure answers guarantee a pass, no guess is recommended. The verdict is "already through" only if they're certain to pass. If they have any chance at all, guesses are recommended only when they strictly improve it (advice.stet).
- A chance is written as "100%" only if it's certain, and "0%" only if it's impossible (chance.stet). The shorter figures in the grid's squares are only tested.

## What's only tested

Reading what's typed, averages, the scores and rounded figures that are displayed, the other tie-breaks, the chances at other cutoffs, the wording, saving, links and everything that's drawn.

The grid is also compared with a slow model that marks every possible answer sheet. Page tests read back the figures, bars and lines, and compare them with answers that were worked out separately.

## The code

The files in site/src are the rules and other plain functions, apart from state.stet, which has the page's vars, and app.stet, which lays it out. The views are in site/src/views, and the longer lemmas in site/src/proofs.

It uses Stet's look, icons and toasts, and extra/data_table for the two tables of figures. It leaves out these parts:

- **extra/data_table, for the grid of plans.** That's a heat map whose 51 columns have to shrink to fit, with nothing to sort, filter or edit. Its keys move in two directions, where **widgets/list_keys** follows one list.
- **widgets/tabs.** The grid's switch recolours one picture, so it's the look's segmented buttons.
- **widgets/tooltips.** A chart's readout is a line of text beside it, which also works under a finger.
