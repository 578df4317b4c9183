# Reviews

Bugs 1 to 5 below have since been fixed. README.md says what holds today.

## 8 January 2027, of 33c81dc

I drove the built page in Chromium, in one tab and in two, at widths from 390 to 1920 pixels. I tried double clicks, full storage, a save that was cut short, starting over and undoing it, odd text and names, huge openings, typed dates, midnight, the year 9999, another time zone, and sorting Compare. Through 845 random changes in two tabs, the saved jobs always kept both offer rules and had no clash of bookings. With 3,000 candidates, 200 of them in play, no step took over 1.5 s. With 1,000 in play, the board takes 5 s to draw.

### Bugs, worst first

Each starts from the sample's Senior Product Engineer.

**1. After a save has failed, Undo erases another tab's work for good.**
- **Input:** Open tabs A and B. In A, move Noor Haddad to Interviews. Fill the site's storage (I used other keys in `localStorage`). In A, add a scorecard for Felix Brandt, and the page says that it couldn't be saved. In B, delete Amara Diallo to make room, press Accepted for Ingrid Solberg, and add a scorecard for Wen Zhao. Those are all saved. In A, press Undo once.
- **Right answer:** B's changes stay. README.md says that Undo lasts only until another tab changes something, and that a tab which has missed a change refuses its next edit or Undo.
- **It did:** A never showed B's changes, and its Undo saved over them. Ingrid's hire and Wen's scorecard are gone, and Amara is back. Neither tab says anything, B's Undo is disabled, and no copy is kept. The same happens if room is made by removing the other keys. An ordinary edit in A isn't refused either: it's made on the old board, and "couldn't be saved" although there's now room.

**2. A double click on a scorecard's delete button can delete two scorecards.**
- **Input:** Open Noor Haddad, and add a scorecard by Hana Sato with Communication at 3, which corrects her 4. Double-click the bin of the first scorecard, to remove the old one.
- **Right answer:** The old one goes, and Communication is 3.0. Any owner would expect one deletion, and that's what a double click does on Cancel booking, on an interviewer's bin, and on the sample's own scorecards.
- **It did:** Both are deleted, and Communication is Untested. There's one "Scorecard deleted." message, and its Undo brings back just one. I saw it at 390, 1280 and 1920 pixels, and also when removing a scorecard that had been entered twice.

**3. A Turkish name in capitals is taken for another person.**
- **Input:** Add the interviewer "Ayşe Yılmaz" here, and "AYŞE YILMAZ" to Support Team Lead. Book her with Felix Brandt and with Callum Reid, both on 2 March 2027 at 10:00. Or rename her in this job.
- **Right answer:** The second booking is refused, as it is for "Ann Lee" and "ANN LEE", and a rename reaches both jobs. The ticket and README.md say "however its capitals were typed there".
- **It did:** Both bookings are saved, with no warning. The rename leaves "AYŞE YILMAZ" as it was.

**4. Setup's exception form stays open when its candidate has gone, and then drops what's signed.**
- **Input:** Under Setup in tab A, turn on Required for Mentoring, and fill in the exception for Ingrid Solberg. In tab B, drop Ingrid out. In A, press Attach exception.
- **Right answer:** The form closes, as README.md says an exception's form does when another tab drops its candidate.
- **It did:** It stays, and reads "You've already made an offer to with Mentoring unrated." Attach says "Mentoring is now required.", and the exception is saved nowhere. No offer rule is broken.

### For the owner to decide

I saw each of these. README.md names or allows them, but they could hurt someone.

- **Should names that look alike be one person?** A doubled or non-breaking space, an invisible mark, or ’ in place of ' makes someone else. Setup can then list "Jonas Weber" twice, a rename misses the other job, and "Ann Lee" with two spaces was booked in two jobs at once.
- **Should a rename warn when it makes one person of two?** Rename someone in Support Team Lead to "Jonas Weber", and nothing says that he's in another job. After a reload, renaming them back renames the real Jonas too.
- **Should a scorecard that ends a booking keep the booking's questions?** If it's entered by "Add a scorecard", it doesn't, and a dispute then proposes the question that was booked.
- **Is it acceptable that a tab on the page from before bookings erases them all?** One move there did, and neither tab said so.
- **Is it acceptable that two tabs which save at the same instant lose a change?** One was lost in 10 of 10 timed tries, with no warning. One person could hardly do that by hand.
- **Should unreadable text be discardable when it's too large to set aside?** With 3 MB of it, no change can be saved, and Discard isn't offered.

## 8 January 2027, a second look, of 621f358

The code hasn't changed since the review above, so its four bugs are still open. I drove the built page in Chromium, where that review hadn't looked:

- **Input:** double taps, held keys, Escape pressed many times, Ctrl+Z behind a form and on a Russian keyboard, Japanese input, and drags during which another tab or an Undo changes the board.
- **The browser:** blocked storage, plain HTTP, coming back by Back after another tab's change, high contrast, and screens of 320 by 568 and 667 by 320. At 360 pixels or less the page scrolls sideways, and at 320 Redo is off the screen. Renaming still works there.
- **The answers:** in 40 random jobs, the findings on 443 cards, the averages and proposed interviews of those not yet hired, and the Drop-outs counts all matched a model of README.md's rules.
- **Size:** Compare's last page as it empties, 40 jobs with 1,000 bookings between them, and a job with 40 skills and 60 interviewers. No step that I timed took over 0.2 s.

### Bugs, worst first

I found one new bug, and a second way into bug 4. Each starts from the sample's Senior Product Engineer.

**5. In high contrast, a scorecard doesn't show which rating is picked.**
- **Input:** Turn on forced colors, as a Windows contrast theme does (I used Chromium's emulation of `forced-colors: active`). Open Felix Brandt, press Add a scorecard, and click 1 for Debugging. Then click 4.
- **Right answer:** The picked rating is marked, as the current section's tab is in that mode. An interviewer has to be able to see what they're about to save.
- **It did:** No choice is marked, in the light theme or the dark, and the form looks the same with a 1 as with a 4. So a slip can't be seen until it's saved. The cards' dots vanish too, though their numbers stay.

**4, again. Setup's exception form also drops an exception that's signed second, without a word.**
- **Input:** Under Setup in tabs A and B, turn on Required for Mentoring, and fill in a different exception for Ingrid Solberg in each. Press Attach exception in A, and then in B.
- **Right answer:** A's exception stays, as README.md says, and B is told that theirs wasn't attached. The offer check's form refuses a second one, and keeps its text.
- **It did:** B's form reads "You've already made an offer to with Mentoring unrated." It then closes with no message, as if it had worked, and B's text is saved nowhere.

### For the owner to decide

I saw each of these. Nothing rules them out, but they could hurt someone.

- **Should a rating count when its author can't judge that skill?** Setup doesn't list Security or System design for Hana Sato. One scorecard from her with a 3 on each unlocks Amara Diallo's offer and settles her dispute. The card says "Ready for an offer", and neither the form nor the offer warns. Picking the wrong name in the form is enough.
- **Should a swapped question last without a booking?** For Felix Brandt, press Another question on System design, copy Jonas Weber's brief, and close the profile. Enter Jonas's ratings later, and the scorecard says "Asked: Design a booking service…", though the brief had "Sketch a system that you built…".
- **Should a booking warn when its interviewer is away in another job?** Mark Hana Sato away here, and Support Team Lead still proposes her and books her, with no flag. She's one person for clashes and renames, but the ticket keeps Away by job.
- **Should taking a skill from an interviewer show a message?** In the box of Jonas Weber's skills, type three letters and press Backspace five times. He loses Security and Debugging, which is saved at once, and only the missing chips show it.
