# Hiring Stages Board

A hiring board that shows what you know about each candidate, and what nobody has asked yet. Each card marks the job's skills as established, disputed or untested, and the next interview is built from the gaps. It has no server, and saves in your browser. It's written in Stet, whose pages are experimental, and has been tried only in Chromium.

    stet run --watch    # serves the page, and needs Node 22.15 or later
    stet test           # the page tests need Chromium
    stet prove

## Using it

It opens with two made-up jobs. Try giving Amara Diallo an offer, and follow what it says.

- **Board.** Drag a card, or press its button. Click one for its proposed interviewers and questions, to enter a scorecard, or to record that someone has dropped out.
- **Compare** puts everyone who's still in play side by side.
- **Drop-outs** shows at which stage people leave, and why.
- **Setup** has the job's skills, questions, interviewers and openings. The **Jobs** menu adds a job, or switches to another.

Undo is in the top bar, or Ctrl+Z outside a dialog. It goes back up to 100 changes, until you reload or another tab changes something.

## The three rules, and what's proved

1. **An untested skill is never treated as a low score.** It's proved that a skill is untested exactly when no scorecard rates it, and it then has no number. A candidate's average is what it would be if the untested skills weren't listed. Neither a skill's level nor the average is ever under the lowest rating that was really given.
2. **Nobody reaches the offer column with a required skill unrated, unless a written exception is attached.** This is proved of every job that the code can make, for open and accepted offers. So it still holds after a scorecard is deleted or a skill is added.
3. **Open and accepted offers together never exceed the openings.** This is proved in the same way, so it also holds when the openings are edited.

It's also proved that:

- An offer to someone in Screening or Interviews is refused only if it would break rule 2 or 3, and a refused move changes nothing.
- A planned interview covers only skills that aren't established, and fits its time. Every other such skill is listed as left for later, or as having nobody to ask.
- The funnel counts everyone once at their present stage, or the one that they left from, and as having moved on at each earlier one. The proof stops there, since no history is kept: someone who's moved back from Offer is no longer counted as having reached it.

**Only tested:** where a dispute ends and a skill is established, its exact level, which interviewers and questions are proposed, the drop-out rates, saving, Undo, refusing saved data that breaks a rule, and everything that the page draws or does at a click.

## What was decided where the brief is silent

- Ratings run from 1 to 4, and 3 is the bar. Each interviewer has one voice on a skill, which is their latest rating.
- A skill is **established**, at the median, when at least two thirds of the voices are on one side of the bar. So one rating is enough. Otherwise it's **disputed**, and is left out of the average.
- A disputed or weak skill has been rated, so it brings a warning before an offer, and doesn't stop one. Moving from Screening to Interviews needs no scorecard.
- An exception covers one skill of one candidate, and needs a reason and a name. There are no accounts, so nothing checks who signed it.
- To require a skill after offers have gone out, you write an exception for those who weren't rated on it. Until then it's a bonus skill.
- An interview gives each skill 15 minutes, beginning with those that hold up an offer. It prefers someone who's already in the interview, then whoever can cover most of the rest, and then the least busy. A dispute goes to someone who hasn't rated that skill, and questions that a candidate has had aren't repeated while there are others.
- A stage's drop-out rate leaves out those who are still there. Someone who skipped a stage counts as having passed it.
- A hire who backs out is a drop-out at Offer. If they're brought back, it's to Interviews, and they need a new offer.
- Two tabs stay in step, but if both save within a few milliseconds, one change can be lost. The rules hold either way. A tab that has missed a change, as a frozen one can, refuses its next edit or Undo, says why, and catches up.

## The code

In site/src, `rules/` has the types, plain functions and claims. Begin with `job.stet` and `evidence.stet`. `state/` saves the jobs and knows what's open, `views/` draws them, and `content/` has the sample and the questions.

It uses Stet's look, sortable, data_table, undo, icons, avatar, dialog, toasts, tabs, menus, tooltips, shortcuts and combobox. It leaves out panes, since a profile needs most of the window and so opens as a drawer. Stet has no part for charts here, so the funnel is a small SVG.
