# Hiring Stages Board

This page helps a hiring manager find out what nobody has asked a candidate, before making an offer. You list the skills that a job needs, and interviewers rate them. Each candidate's card marks every skill as established, disputed or untested, and the page builds the next interview from the gaps. It has no server, and saves in your browser.

It's written in Stet. To run it, you need Node 22.15 or later. Run this command, and open http://127.0.0.1:8080.

    stet run --watch

## From a locked offer to an offer

The page opens on a made-up job, Senior Product Engineer. If you've changed it, choose **Start over with the sample** from the **Jobs** menu, which replaces all of your jobs.

1. Find Amara Diallo under Interviews, and press **Offer** on her card. The page says that nobody has rated Security, which locks the offer. It also warns about System design, on which two interviewers disagree.
2. Press **Plan an interview**. Her profile opens, and proposes that Luis Ortega ask about both skills.
3. Press **Book** under his name, enter any date and start time, and press **Save booking**.
4. Press **Enter ratings** on that booking. Choose **Meets the bar** for both skills, and press **Save scorecard**.
5. Close her profile. Her card now says "Ready for an offer". Mentoring is still untested, but it's only a bonus skill.
6. Press **Offer** again. She moves to the Offer column, and the page shows "3 openings: 1 hired, 2 offered, 0 free".

Each job has five sections, and the **Jobs** menu adds a job or switches to another.

- **Board** has the cards. Drag one or press its button to move it, and click it to open the candidate's profile. That's where you book interviews, enter or read scorecards, and record a drop-out.
- **Schedule** lists the booked interviews, who owes a scorecard, and who still needs a booking.
- **Compare** puts everyone who's still in play side by side.
- **Drop-outs** shows at which stage people leave, and why.
- **Setup** has the job's skills, questions, interviewers and openings.

## The rules

Three rules come before all the others.

1. **An untested skill is never treated as a low score.**
2. **Nobody reaches the offer column with a required skill unrated, unless a written exception is attached.**
3. **Open and accepted offers together never exceed the number of openings.**

The last two hold at all times, so the page also refuses a deletion or an edit that would break one.

### Ratings

- Ratings run from 1 to 4, and 3 is the bar. "Not asked" makes no rating.
- Each interviewer has one voice on a skill, which is their latest rating. It counts even if Setup doesn't list that skill for them, and nothing warns of that.
- A skill is **untested** if no scorecard rates it. It's **established**, at the median, when at least two thirds of the voices are on one side of the bar, so one rating is enough. Otherwise it's **disputed**.
- A candidate's average covers only their established skills, including bonus ones.

### Offers and exceptions

- Moving from Screening to Interviews needs no scorecard, but a move to Hired needs an offer. An offer can always be taken back, and anyone can drop out.
- A required skill that's disputed or below the bar brings a warning before an offer, and doesn't stop one. A bonus skill never brings a warning.
- An exception covers one skill of one candidate. Its reason needs ten letters and its name one, in any script. Digits, spaces, punctuation, invisible characters and marks that attach to a letter, such as accents and vowel signs, don't count.
- An exception that you sign is either saved, or refused with a reason. It can be removed but never written over, so if two are written at once, the first to be signed stays.
- To require a skill after offers have gone out, you write an exception for those who weren't rated on it. Until then it's a bonus skill. The form names only those who still need it. If another tab signs for them first, yours is refused, and keeps its text. If nobody needs it for any other reason, or those who were signed for no longer would, the form closes, and leaves the skill as it is.

### Proposed interviews

- Until a candidate is hired or drops out, each of their untested or disputed skills is exactly one of these: in one booking, proposed, left for later, or without anyone to ask. The proposal says so when all that's left is booked.
- An interview gives each skill 15 minutes, beginning with those that hold up an offer.
- A proposed interviewer can judge the skill, isn't away, and hasn't rated this candidate on it, so a dispute goes to someone new.
- The page prefers someone who's already in the interview, and then whoever can cover most of the rest. A tie goes to whoever has the fewest bookings in this job, and then the fewest scorecards. It chooses a skill at a time, so an interview may not have the fewest people possible.
- A question that the candidate has had isn't repeated while there are others. One that you swap in with **Another question** is kept only if it's booked or rated before the profile closes. Copying the brief doesn't keep it.

### Bookings

- You can book one interviewer's part of a proposal, with anyone who could be proposed for all of its skills. The booking keeps the skills and questions that were showing, and lasts 15 minutes a skill. You can cancel it, change its time or interviewer, copy its brief, or enter its ratings.
- It starts at any minute up to the year 9999, even in the past. Times are on a 24-hour clock, without zones or daylight saving. So 10:00 stays 10:00 wherever the device is, and is compared with the device's own clock.
- **No candidate, and no interviewer across all jobs, is ever in two bookings at once.** Only an [older save](#older-saves-and-older-pages) can have such a pair. Back to back is fine, and candidates in different jobs are always different people. As soon as you enter a time that overlaps, the form names the other booking's job, people and time. It keeps what you entered, and can't be saved until that's mended.
- **A booking is never a rating.** Making, changing or cancelling one alters no skill's standing, no average, and nobody's right to an offer.
- A scorecard is owed once its booking's end has come. The Schedule lists those first, and shows no ratings. Its "Needs a booking" has, in board order, everyone in Screening or Interviews who has no booking and a required skill untested or disputed.
- A profile lists its candidate's bookings, and their card shows the earliest in place of "Next".
- Saving ratings from a booking ends it, and the scorecard is by its interviewer. Any scorecard also ends each booking that has its interviewer, its candidate and a skill that it rates. An ended booking's remaining gaps are proposed again, and deleting the scorecard doesn't bring it back.
- If another tab ends a booking or passes it on while you're entering its ratings, the form stays, says so, and saves as any other scorecard does.
- Dropping out or being hired cancels a candidate's bookings, and the message says how many. Bringing them back restores none, and other moves keep them.
- Deleting a skill takes it out of bookings, which keep their start and get shorter. An empty one goes.

### Interviewers and their names

- An interviewer who has a scorecard or a booking can't be removed. If they're marked away or can no longer judge a booking's skills, they keep it, even if you change its time. The bookings of someone who's away are flagged.
- Away is by job. Someone who's away in one can still be proposed and booked in another, with no flag.
- **Two names are one person's** if they differ only in capitals, the kind or number of spaces between words, invisible characters, or ' and ’. I, İ, ı and i are one letter. One person can't be listed twice in a job, and each job shows their name as it was typed there.
- Any other difference makes two people, who can be booked at once and are renamed separately. So René and Rene are two, as are "Li Na" and "Lina". So are names that differ by a hyphen, another kind of apostrophe, or a letter from another alphabet, such as a Cyrillic а.
- Skills' names are compared more simply, ignoring only capitals and the spaces around them.

### Renaming an interviewer

- **A rename reaches all of a person's jobs or none of them, and changes nothing but their name.** Press the pencil beside them under Setup. The new name shows on their ratings, scorecards, proposals, bookings and briefs, but a signature on an exception stays as it was written. The old name is free for someone new, who gets nothing of theirs.
- Spaces around the name are dropped, and it can't be blank. Changing only the capitals is a rename too. If no job's spelling would change, saving closes the form, and leaves nothing to undo.
- It's refused if someone else in one of their jobs has the name, and the refusal names that job. The form shows any refusal as soon as the name is typed.
- Someone who has the new name only in other jobs keeps their spelling, and is the same person from then on. Nothing warns of that, and a later rename reaches them both. If their bookings overlap, the rename is refused, and names both bookings, so that you can move or cancel one.
- The message gives the old name as this job had it, the new one, and how many jobs list the person, counting any that already had the new spelling.

### Drop-outs

- Drop-outs counts each candidate exactly once as dropped out, still there, moved back or hired, and as having moved on at every earlier stage, even one that they skipped. A stage's rate is the share who left, of those who left or moved on.
- Anyone who has had an offer has reached Offer, wherever their card is now, so no move, drop-out or bringing back lowers that number. Undoing an offer does forget it. Only a present hire has reached Hired.
- Someone whose card goes back to an earlier column after an offer counts at Offer as "moved back". They hold no opening, and a new offer is checked like a first one.
- Anyone who drops out after an offer does so at Offer, even if they were hired or moved back. They're brought back to Interviews, and need a new offer.

### Undo, deleting and forms

- Undo is in the top bar, or Ctrl+Z outside a dialog. It goes back up to 100 changes, until you reload or another tab changes something. Undo and Redo show the job that they change. A rename is one step, and stays on the job that's showing if it reached that one.
- Deleting a candidate, a skill or a job asks first, and so does starting over. For a candidate or a skill, the question says how many scorecards or rated candidates are at stake, follows another tab's changes, and goes if its subject does.
- Undo and Redo don't ask, and nor does removing a scorecard, an exception, a booking or an interviewer. One click or double click on a bin deletes at most one scorecard.
- Escape or leaving the page asks before it throws away what's typed or rated in a dialog, and Cancel doesn't.

### Saving, and several tabs

- Two tabs stay in step, and each stays on its own job while that exists. A form changes only the fields that were typed in, and if two tabs edit the same field, such as an interviewer's name, both forms stay and the later save wins.
- A half-filled form closes, along with any question about discarding it, if another tab deletes its candidate, skill or job, the interviewer who's being renamed, or the booking that's being changed. An exception's form also closes if the offer is made or the candidate drops out, and a booking's if they're hired or drop out.
- **A tab never saves over a change that it has missed,** as a frozen tab can. It refuses its next edit or Undo, says why, and catches up.
- Changes that couldn't be saved stay in their tab, and leaving the page asks first. They're saved with the next edit, Undo or Redo once there's room. If another tab saves first, that wins. This tab then catches up, and says that its own changes were dropped, in a message that stays until it's dismissed.
- If saved text can't be read, the page says so and shows the sample, though a tab that was already open keeps its jobs. It doesn't repair the text or load any part of it, but offers it as a download for as long as the browser holds it. If that happens more than once, each text has its own download. Once a change has been saved in its place, you can discard them all, after a question.

### Older saves and older pages

- Jobs from before there were bookings open with none. In jobs from before offers were remembered, those at Offer or Hired, and those who dropped out at Offer, have had one. An exception that's already saved stays valid, however short.
- Older pages could save two people whose names now count as one person's. They stay two while one job lists both or their bookings overlap, and those jobs open, lose nothing and can be edited. They keep those bookings, but a new or moved one can't overlap the other's in another job. A rename reaches only the spelling that it began from, in any capitals. Any others with such names are one person, and so are these once neither condition holds. To keep them apart, rename one first.
- A tab may still be running the page from before bookings, or from before offers were remembered. Once a newer page has saved in another tab, the older one says that its changes couldn't be saved, and the saved jobs lose nothing. Reload it.
- But if such a page is loaded *after* the newer one, as when the site is rolled back, it does save. With no warning, it drops every booking, and the older of the two also forgets who was moved back. The text that it replaced is kept under `jobs.replaced` in the browser's storage if there's room, but the page doesn't offer it back.

## Limits

- Stet's pages are experimental, and this one has been tried only in Chromium. In its emulation of high contrast (forced colors), the picked rating, the dots, the openings' bar and the Drop-outs key all show.
- On a screen of 360 pixels or less, the page may scroll sideways, and at 320, Redo may be off the edge.
- With 1,000 candidates in play, the board takes about 5 seconds to draw. With 200 in play out of 3,000, no step took over 1.5 seconds.
- If two tabs save within a few milliseconds, one change can be lost with no warning. A browser that's killed can lose its last minute.
- If there's no room to set unreadable text aside, as when it fills over half of the browser's storage, it stays where it is. The page then says that changes can't be saved, and doesn't offer to discard it.
- There are no accounts, so nothing checks who signed an exception. Nor can the page tell whether its reason is a good one.
- If you end a booking by **Add a scorecard**, and not by its own **Enter ratings**, its questions aren't recorded as asked, and can be proposed again.
- Taking a skill from an interviewer is saved at once, with no message. An extra Backspace in their box of skills does that, and Undo takes it back.

## What's proved, and what's only tested

    stet prove           # proves the claims
    stet test --scripts  # needs Chromium, and Python 3.10 for the scripts in test/

Two gaps apply to every proof. First, **the controls and the drawing are only tested.** A proof says what a change does. It doesn't say that a click, a drag or a form asks for the right change, just once and in the right job, or that the page draws the answer and words its messages correctly. Second, **matching interviewers by name is only tested.** That covers finding the name of a booking's interviewer, which names are one person's, and who was already saved as two.

In this list, what's in plain type is proved.

- **Rule 1.** "Not asked" makes no rating, and a skill is untested exactly when no scorecard rates it. It then has no number, reads "Untested", has a style of its own, and leaves the average as if it weren't listed. Only a real 1 or 2 makes a skill look weak or disputed, or casts doubt on a card or an offer. No average or skill's number is under the lowest rating given. *Sorting the Compare table is only tested, and that the style is gray is checked only by reading the style sheet.*
- **Rules 2 and 3** hold of every job that the code can make, for open and accepted offers. In the proof, "written" only means that the reason and the name aren't blank.
- **Ratings.** Only an interviewer's latest rating counts, and a skill is disputed exactly when the rule says. Otherwise its number is on the majority's side, and never above the highest rating. *That it's the median is only tested.*
- **Offers.** An offer to someone in Screening or Interviews is refused only for rule 2 or 3. The rules about hiring, taking back and dropping out hold, and the doubts are exactly the skills that should bring a warning. A card says "Ready for an offer" only if there are none, and the offer is allowed. *A refusal's reason, a card's other wordings, and that a doubt opens the offer check are only tested.*
- **Exceptions.** The letters are checked each time that one is written, and one with enough is accepted. One that isn't refused is on a candidate's record, and none is written over. Requiring a skill late never stops halfway, excepts exactly the offers that need it, and is refused if none does. *Trimming, counting letters, giving a refusal's reason and closing the form are only tested.*
- **Candidates.** A change alters only what it's about, so dropping out keeps their scorecards and exceptions. A refused one alters nothing. Reordering puts a card where it was asked to, and loses nobody. No two candidates share an id.
- **Setup.** Only requiring a skill late or deleting the job alters a candidate. Saving or deleting a skill or an interviewer keeps the other skills and the openings. Deleting a skill shortens bookings as described, and saving leaves them alone. Saving an interviewer is refused exactly when it would give them another's name in the job, and removing one exactly when the rule says. *When saving a skill is refused, where a dragged one lands, and that deleting one keeps every interviewer and their other skills are only tested.*
- **Proposals** have only gaps that aren't booked, and no more than there's room for, beginning with those that hold up an offer. No gap is forgotten, and each that the job lists once is in exactly one of the four places. Each interviewer may be asked, and each choice, taken alone, follows the order of preference. Nobody is called in for a skill that someone who was chosen earlier could ask about. *Turning minutes into skills, ordering equally urgent ones, weighing the remaining ones, grouping them by interviewer and choosing questions are only tested.*
- **Bookings.** Within any job that the code can make, no candidate and no entry under Setup is in two at once. Across jobs, each change is checked, one that passes makes no new clash, and one that only ends or shortens bookings always passes. A booking is never a rating, and lasts 15 minutes a skill. It's accepted only for a candidate who can still be interviewed, on skills of the job that they aren't booked for, and with an interviewer who has it already or could be proposed. *Dates and times as text, the questions that it keeps, who its form offers, and that other people's bookings don't stop it are only tested.*
- **Ending bookings.** A candidate's bookings go if they're hired, drop out or are deleted. No other change to them ends one, except a scorecard, which ends exactly those that the rule says. Deleting it brings none back. *That the form fixes the interviewer, and says which booking it's from, is only tested.*
- **The Schedule** has each of the job's bookings, or one interviewer's, exactly once and by start time. Which scorecards are owed, and who needs a booking, follow the rules exactly. *Following the device's clock, the flags, and that no rating shows are only tested.*
- **A rename** reaches all of the person's jobs or none, and alters nothing but their name, so no rating, booking, exception or right to an offer changes. It's refused if someone else in one of their jobs has the name, or if it would put someone in two bookings at once. It never makes one person of two in a job. *Trimming, the refusal that shows as you type, the number of jobs in the message, and that other people's bookings don't stop it are only tested.*
- **Drop-outs.** The counts and the rates follow the rules. No change to a candidate forgets their offer, and someone who has had one drops out at Offer. No move, drop-out or bringing back lowers the number who have reached Offer, and of those only a move to Offer raises it. *The reasons, which stage loses the most, and that Undo forgets an offer are only tested.*
- **Asking first.** Apart from Undo and Redo, deleting a candidate, a skill or a job, starting over, and discarding old text each happen only after a yes in a dialog. Discarding touches only the copies of unreadable text. This and the next rest on Stet's experimental model of a page. *What the dialog asks, that it's about what's deleted, double clicks, and asking before entries are thrown away are only tested.*
- **Saving.** A tab looks for changes that it has missed before it saves the jobs, and saves only if it finds none. *That it finds them, even after a failed save or at a message's Undo, is only tested. So are storing, Undo, several tabs at once, older saves, and keeping and downloading unreadable text.*

Saved jobs are checked whenever they're read, and count as unreadable if they fail. The check covers rules 2 and 3, the range of scores, blank names, repeated candidate ids, and bookings that clash, repeat a skill, or have lost their candidate or skills.

The tests also compare three things with plain models, over generated steps: bookings in two jobs, renames in three, and a tab whose storage fills while another tab saves. What older pages do was tried by hand, and has no test.

## The code

The code is in site/src, and AGENTS.md says where the tests go.

- `rules/` has the types, plain functions and claims. Begin with `job.stet` and `evidence.stet`.
- `state/` saves the jobs and knows what's open. Begin with `workspace.stet`, which every edit goes through.
- `views/` draws the page, and `content/` has the sample and the questions.
- `testing/` has the steps and older saves that the page tests share.

It uses Stet's look, sortable, data_table, undo, icons, avatar, dialog, toasts, tabs, menus, tooltips, shortcuts and combobox. It leaves out panes, since a profile needs most of the window and so opens as a drawer. It leaves out data_table in the Schedule, whose order is fixed, and whose bookings are the same cards as in a profile. It leaves out relative_time, since a booking has a clock time and no zone. Stet has no part for charts here, so the funnel is a small SVG.
