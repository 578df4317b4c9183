# Hiring Stages Board

A hiring board that shows what you know about each candidate, and what nobody has asked yet. Each card marks the job's skills as established, disputed or untested, and the next interview is built from the gaps. It has no server, and saves in your browser. It's written in Stet, whose pages are experimental, and has been tried only in Chromium.

    stet run --watch     # serves the page, and needs Node 22.15 or later
    stet test --scripts  # the page tests need Chromium, and the scripts in test/ Python 3.10 too
    stet prove

## Using it

It opens with two made-up jobs. Try giving Amara Diallo an offer, and follow what it says.

- **Board.** Drag a card, or press its button. Click one for its proposed interviewers and questions, to book them, to enter or read a scorecard, or to record that someone has dropped out.
- **Schedule** lists the booked interviews, who owes a scorecard, and who still needs a booking.
- **Compare** puts everyone who's still in play side by side.
- **Drop-outs** shows at which stage people leave, and why.
- **Setup** has the job's skills, questions, interviewers and openings. The **Jobs** menu adds a job, or switches to another.

In high contrast (forced colors), the picked rating, the dots, the openings' bar and the Drop-outs key all show.

Undo is in the top bar, or Ctrl+Z outside a dialog. It goes back up to 100 changes, until you reload or another tab changes something.

## Bookings

- **Book** one interviewer's part of a proposal for a date and a start time, to the minute. The past is allowed. It can go to anyone who could be proposed for all of its skills. It keeps the skills and questions that were showing, and lasts 15 minutes a skill. You can cancel it, change its time or interviewer, copy its brief, or enter its ratings.
- **Times are plain clock times, without zones or daylight saving.** 10:00 stays 10:00 wherever the device is, and is compared with the device's own clock.
- **A booking can't overlap** another of its candidate's, or its interviewer's in any job. Back to back is fine. Interviewers in different jobs are one person if [their names look alike](#names-that-look-alike), and candidates in different jobs are always different people. A refusal names the other booking's job, people and time, and keeps what you entered.
- **Proposals leave out booked skills,** and say so when all that's left is booked.
- **Saving ratings from a booking ends it,** and the scorecard is by its interviewer. Any other scorecard ends each booking that has its interviewer, its candidate and a skill that it rates. An ended booking is gone, and its remaining gaps are proposed again. Deleting the scorecard doesn't bring it back.
- **A scorecard is owed** once its booking's end has come. The Schedule lists those first, and shows no ratings. A profile lists its bookings, and a card shows its earliest in place of "Next". "Needs a booking" has, in board order, everyone in Screening or Interviews who has no booking and a required skill untested or disputed.
- **Dropping out or being hired cancels** a candidate's bookings, and the message says how many. Bringing them back restores none, and other moves keep them.
- Deleting a skill takes it out of bookings, which keep their start and get shorter. An empty one goes.
- An interviewer with bookings can't be removed. If they're marked away, their bookings stay, and are flagged. Changing what they can judge leaves bookings alone.
- Jobs that were saved before there were bookings open with none. A tab that still runs that older page drops every booking when it saves, so reload it.

These must hold:

- **No candidate, and no interviewer across all jobs, is ever in two bookings at once.** Within a job, this is proved of every job that the code can make. Across jobs, each change is checked, and it's proved that one which passes makes no new clash. *Within a job, an interviewer is one entry under Setup. Across jobs they're matched by name, which is [only tested](#where-the-proofs-stop). Lookalikes whose overlapping bookings were already saved [stay two people](#names-that-look-alike), and keep them.*
- **A booking is never a rating.** Making, changing or cancelling one alters no skill's standing, no average, and nobody's right to an offer. This is proved.
- **Until a candidate is hired or drops out, each of their untested or disputed skills is exactly one of these:** in one booking, proposed, left for later, or without anyone to ask. This is proved of the proposed interview, for each skill that the job lists once.

## Renaming an interviewer

- **Rename,** the pencil beside them under Setup, changes their name in every job that lists them, under any [spelling that looks alike](#names-that-look-alike). Spaces around it are dropped, and it can't be blank. The message gives both names and the number of jobs, and one Undo takes it all back, without leaving the job that's showing if that's one of them.
- Changing only the capitals is a rename too. If no job's spelling would change, saving closes the form, and leaves nothing to undo.
- **It's refused if someone else in one of their jobs has the name,** and the refusal names that job. Someone who has it only in other jobs keeps their spelling, and is the same person from then on.
- **So it's also refused if those two have bookings that overlap,** since nobody can be in two at once. The refusal names both bookings. Move or cancel one, and try again.
- The new name shows on their ratings, scorecards, proposals, bookings and briefs. They keep their place in each list, what they can judge, and whether they're away. A name that's signed on an exception stays as it was written. The old name is free for someone new, who gets nothing of theirs.
- If another tab removes them from this job, or deletes it, the form closes. If it renames them, the form stays, and the later save wins.

These must hold:

- **A rename reaches all of that person's jobs or none of them, and changes nobody else's name.** This is proved. *Finding their jobs means matching names, which is [only tested](#where-the-proofs-stop).*
- **A rename alters no rating, no booking's time or skills, and nobody's right to an offer.** This is proved.

## Names that look alike

- **Two interviewers' names are one person's** if they differ only in capitals, the kind or number of spaces between words, invisible characters, or ' and ’. I, İ, ı and i are one letter. Such names are one person for bookings and renames, and can't be listed twice in a job. Each is shown as it was typed.
- **No rule catches every lookalike.** Other accents count, so René and Rene are two people. So are "Li Na" and "Lina", and names that differ by a hyphen, another kind of apostrophe, or a letter from another alphabet, such as a Cyrillic а. They can be booked at once, and a rename reaches only one of them.
- **People who were already saved as two stay two,** if one job lists both or their bookings overlap. Those jobs open, lose nothing and can be edited. A rename then reaches only the spelling that it began from, in any capitals. Across jobs, a new or moved booking still can't overlap the other's. Any other lookalikes that were already saved are one person, and so are these once no job lists both and no bookings of theirs overlap. So to keep them apart, rename one first.
- Skills are compared more simply, ignoring only capitals and the spaces around them.

## Offers, deletions and old text

- **Drop-outs remembers an offer.** Anyone who has had one has reached Offer, and has moved on at Screening and Interviews, wherever their card is now. Only a present hire has reached Hired. In an earlier column they count at Offer as "moved back", and are left out of its rate. They hold no opening, and a new offer is checked like a first one. If they drop out, it's at Offer. Undoing an offer forgets it.
- In jobs that were saved before offers were remembered, those at Offer or Hired, and those who dropped out at Offer, have had one. A tab that still runs that older page forgets who was moved back when it saves, so reload it.
- **Deleting a candidate or a skill asks first,** and says how many scorecards or rated candidates are at stake. The question follows another tab's changes, and goes if its subject does.
- **Saved text that can't be read is offered back** as a download, for as long as the browser holds it. Once a change has been saved in its place, you can discard it, after a question. The page doesn't repair it, or load any part of it. If it has happened more than once, each text has its own download, and Discard takes them all. If there's no room to set a text aside, as when it fills over half of the browser's storage, it stays where it is, and the page says that changes can't be saved.
- **A new exception has to say something.** Its reason needs ten letters, and its name one, in any script. Digits, spaces and punctuation don't count, and nor do invisible characters, or marks that attach to a letter, such as accents and vowel signs. Those that are already saved stay valid, however short. The page can't tell whether a reason is a good one.

These must hold, beside the three rules below:

- Drop-outs counts each candidate exactly once as dropped out, still there, moved back or hired, and as having moved on at every stage before that one.
- No move, drop-out or bringing back lowers the number who have reached Offer.
- No candidate or skill is deleted without a yes, except by Undo or Redo.
- An exception that's signed is either saved, or refused with a reason. It's proved that one which isn't refused is on a candidate's record. *Giving the reason, and storing the record, are only tested.*
- One click or double click on a bin deletes at most one scorecard. *This is only tested.*

## The three rules, and what's proved

1. **An untested skill is never treated as a low score.** It's proved that "Not asked" on a scorecard makes no rating, and that a skill is untested exactly when no scorecard rates it. It then has no number, reads "Untested", and has a style of its own. A skill looks weak or disputed, or casts doubt on a card or an offer, only if someone really gave it a 1 or a 2. A candidate's average is what it would be if the untested skills weren't listed, and neither it nor a skill's number is ever under the lowest rating that was given. *Sorting the Compare table is only tested. That the style is gray is only checked by reading the style sheet.*
2. **Nobody reaches the offer column with a required skill unrated, unless a written exception is attached.** This is proved of every job that the code can make, for open and accepted offers. So it still holds after a scorecard is deleted or a skill is added. *In the proof, "written" only means that the reason and the name aren't blank.* A new exception's letters are checked each time that one is written, and it's proved that one with enough is accepted. Trimming what's typed, and counting its letters, are only tested.
3. **Open and accepted offers together never exceed the openings.** This is proved in the same way, so it also holds when the openings are edited.

### Where the proofs stop

These gaps apply to every rule in this file that's called proved. [REVIEWS.md](REVIEWS.md) has the bugs that were found in them.

- **The controls and the drawing are only tested.** The proofs say what a change does. They don't say that a click, a drag or a form asks for the right change, just once and in the right job, or that the page draws the answer and words its messages correctly.
- **Matching interviewers by name is only tested.** That covers finding the name of a booking's interviewer, deciding which names look alike, and which people were already saved as two.

### What else is proved

| Proved | Only tested |
|-|-|
| An offer to someone in Screening or Interviews is refused only if it would break rule 2 or 3. A move to Hired needs an offer, an offer can always be taken back, and anyone can drop out. | Which reason a refusal gives. |
| A change to a candidate alters only what it's about, and nobody else. A refused one alters nothing. So dropping out keeps their scorecards and exceptions, and a signed exception can be removed but never written over. Reordering puts a card where it was asked to, and loses nobody. No two candidates share an id. | |
| A candidate's bookings go if they're hired, drop out or are deleted. No other change to a candidate ends a booking, except a scorecard. That ends exactly the bookings of its interviewer and candidate that it was entered from, or that have a skill that it rates. Deleting it brings none back. | That the form fixes the interviewer, and says which booking it's from. |
| Requiring a skill after offers have gone out never stops halfway, gives the exception to exactly the offers that need it, and is refused if none does. No other change under Setup alters a candidate, except deleting the job. | |
| Saving or deleting a skill or an interviewer keeps the other skills and the openings. Deleting a skill shortens its bookings and drops the empty ones, and saving leaves bookings alone. Saving an interviewer is refused exactly when it would give them a name that looks like another's in the job. Removing one is refused exactly when they have a scorecard or a booking. | When saving a skill is refused, as for a name that's taken. That deleting a skill keeps every interviewer and their other skills. Where a dragged skill lands. |
| Only an interviewer's latest rating of a skill counts. A skill is disputed exactly when neither side of the bar has two thirds of those. Otherwise its number is on the majority's side, and never above the highest rating. | That the number is the median. |
| The doubts before an offer are exactly the required skills that are disputed or below the bar. A card says "Ready for an offer" only if there are none, and the offer is allowed. | That a doubt opens the offer check, and a card's other wordings. |
| A proposed interview covers only skills that are neither established nor booked, and no more than there's room for, beginning with those that hold up an offer. Every other such skill is listed as left for later, or as having nobody to ask. | Turning minutes into a number of skills, the order of equally urgent skills, and which questions are proposed. |
| A proposed interviewer can judge the skill, isn't away, and hasn't rated this candidate on it. Nobody is called in for a skill that someone who was chosen for an earlier one could ask about. Each choice, taken alone, follows the order of preference below. | That a choice weighs the interview's remaining skills, and grouping the skills by interviewer. The whole interview may not have the fewest people possible. |
| A booking is accepted only for a candidate who can still be interviewed, on skills of the job that they aren't booked for. Its interviewer has it already, or could be proposed for all of it. It lasts 15 minutes a skill. Another job's bookings never stop a change that only ends or shortens bookings. | That a booking or a rename isn't refused because of other people's bookings. Reading and writing dates and times, which questions a booking keeps, and who its form offers. |
| A rename alters nothing but that person's name, so they keep their place, their skills and whether they're away, and exceptions stay as they were signed. It's refused if someone else in one of their jobs has the name, or if it would put someone in two bookings at once. It never makes two people's names in one job the same, or makes them look alike. | Trimming the name, and the number of jobs in the message. |
| The Schedule has each of the job's bookings, or one interviewer's, exactly once and by start time, and those whose end has come are owed. "Needs a booking" has exactly the people described under Bookings, in board order. | Reading the device's clock, keeping up with it, the flags, and that no rating shows. |
| Drop-outs counts everyone exactly once as dropped out, still there, moved back or hired, and as having moved on at each earlier stage. Those who have reached Offer are exactly those who have had one, and only present hires have reached Hired. A stage's rate is the share who left, of those who left or moved on. | The reasons, and which stage loses the most. |
| No change to a candidate forgets their offer. No move, drop-out or bringing back lowers the number who have reached Offer, and of those only a move to Offer raises it. Someone who has had an offer drops out at Offer. | That Undo forgets an offer, and that older saves open. |
| Deleting a candidate, a skill or a job, starting over, and discarding old text each happen only after a yes in a dialog. Discarding touches only the copies of unreadable text. This and the next rest on Stet's experimental model of a page. | What that dialog asks, and that it's about the thing that's deleted. Nothing else asks first, including Undo, Redo, and removing a scorecard, an exception, a booking or an interviewer. |
| A tab looks for changes that it has missed before it saves the jobs, and saves only if it finds none. | That it finds them, even after one of its own saves has failed, and looks again when a message's Undo is pressed. |

**Checked at run time:** saved data is checked whenever it's read, against rules 2 and 3, the range of scores, blank names, repeated candidate ids, and bookings that clash, repeat a skill, or have lost their candidate or skills. If it fails, the page says so, offers the text, and shows the sample. A tab that was already open keeps the jobs that it had.

**Only tested,** besides the above: saving, keeping and downloading unreadable text, Undo, several tabs at once, asking before entries are thrown away, and everything that the page draws. High contrast has been tried only in Chromium's emulation of it. Bookings are also compared with a plain model, over generated steps in two jobs, and renames with another, in three. So is a tab whose storage fills while another tab saves.

## What was decided where the brief is silent

- Ratings run from 1 to 4, and 3 is the bar. Each interviewer has one voice on a skill, which is their latest rating. A rating counts even if Setup doesn't list that skill for its author.
- A skill is **established**, at the median, when at least two thirds of the voices are on one side of the bar. So one rating is enough. Otherwise it's **disputed**, and is left out of the average.
- A required skill that's disputed or weak has been rated, so it brings a warning before an offer, and doesn't stop one. A bonus skill never brings a warning, though it counts in the average. Moving from Screening to Interviews needs no scorecard.
- An exception covers one skill of one candidate, and needs a reason and a name. If two are written at once, the first to be signed stays. There are no accounts, so nothing checks who signed it.
- To require a skill after offers have gone out, you write an exception for those who weren't rated on it. Until then it's a bonus skill. The form names only those who still need it. If another tab signs for them first, theirs stays, and yours is refused with a reason, and keeps its text. If nobody needs it for any other reason, or those who were signed for no longer would, the form closes, and leaves the skill as it is.
- An interview gives each skill 15 minutes, beginning with those that hold up an offer. It prefers someone who's already in the interview, then whoever can cover most of the rest, and then the least busy, who has the fewest bookings in this job, and then the fewest scorecards. A dispute goes to someone who hasn't rated that skill, and questions that a candidate has had aren't repeated while there are others. Interviewers are chosen a skill at a time, and an interview needn't have the fewest people possible.
- Away is by job. Someone who's away in one can still be proposed and booked in another.
- A question that's swapped with Another question isn't kept, unless it's booked or rated before the profile closes.
- Whoever has a booking can keep it at another time, even if they're away or can no longer judge its skills. Ratings from one booking also end its interviewer's other bookings with that candidate, if they rate one of their skills.
- If another tab ends a booking or passes it on while its ratings are being entered, the form stays, says so, and saves as any other scorecard does.
- A booking's form shows a refusal as soon as the time is entered, and can't be saved until that's mended. Times are shown on a 24-hour clock, and years run to 9999.
- A rename's form also shows a refusal as soon as the name is typed. Its message counts every job that lists the person, even one that already had the new spelling, and gives the old name as this job had it.
- A stage's drop-out rate leaves out those who are still there, or were moved back. Someone who skipped a stage counts as having passed it.
- A hire who backs out is a drop-out at Offer. Anyone who dropped out at Offer is brought back to Interviews, and needs a new offer.
- Escape or leaving the page asks before it throws away what's typed or rated in a dialog, and Cancel doesn't. Leaving also asks while there's a change that the browser wouldn't store.
- Two tabs stay in step, and each stays on its own job while that exists. A form changes only the fields that were typed in, and if two tabs edit the same field, the later save wins. A tab that has missed a change, as a frozen one can, refuses its next edit or Undo, says why, and catches up.
- **A tab never saves over a change that it has missed, even after a failed save.** Changes that couldn't be saved stay in their tab, and are saved with its next edit, Undo or Redo once there's room. If another tab saves first, that wins. This tab then catches up, and says that its own unsaved changes were dropped, in a message that stays until it's dismissed.
- A half-filled form closes when its subject is gone: if another tab deletes its candidate, skill or job, or the interviewer who's being renamed, or for an exception, makes the offer or drops the candidate. A booking's form closes if the booking has gone, or its candidate is hired or drops out. Any question about discarding it goes too.
- Saving is safe enough as it is. If two tabs save within a few milliseconds, one change can be lost, and a browser that's killed can lose its last minute.

## The code

In site/src, `rules/` has the types, plain functions and claims. Begin with `job.stet` and `evidence.stet`. `state/` saves the jobs and knows what's open, `views/` draws them, and `content/` has the sample and the questions.

It uses Stet's look, sortable, data_table, undo, icons, avatar, dialog, toasts, tabs, menus, tooltips, shortcuts and combobox. It leaves out panes, since a profile needs most of the window and so opens as a drawer. It leaves out data_table in the Schedule, whose order is fixed, and whose bookings are the same cards as in a profile. It leaves out relative_time, since a booking has a clock time and no zone. Stet has no part for charts here, so the funnel is a small SVG.
