# Reviews

## 2027-01-08, at 582c49a
This found one small bug. It found no wrong result, lost rating or leak, and nothing wrong with invitations.

### What was tried
All of it was on the built server, with a real mail relay, and with Chromium for the page.
- **Invitations:** a visitor, a cook and an admin asking; eight presses at once; two rounds from the same one; a kill with the relay down; addresses that the relay refuses or defers; unusual addresses; and a title with line breaks and control characters.
- **Trials:** 36 cooks volunteering together, whose known effects came out right and carried into round two; a kill while eight were rating; 60 trials with one deadline; deadlines in 9999, half typed, and at a change of the clocks; and odd ids and cursors.
- **The page:** double clicks; the editor and a rating in two windows; reloads with unsaved rows, ticks and scores; going offline; nine tabs; two people on one browser; printing; and the largest plan, also at a phone's width.
- **Accounts:** inviting an existing member, staff acting on an admin, and joining with an address that's taken or invited.

### Bugs
1. **A pasted list keeps many of its bullets and numbers.** It's minor, since the writer sees them and can delete them by hand.
   - **Input.** In "New trial", paste the ingredients `● 2 eggs`, `◦ salt`, `·` tab `flour`, U+F0B7 tab `milk` and `•sugar`, and the steps `1)Mix.` and `2.Bake.`, one on each line.
   - **Right answer.** `2 eggs`, `salt`, `flour`, `milk`, `sugar`, `Mix.` and `Bake.` NOTES.md says that a pasted list loses "its bullets, and any number up to 40 that starts a line with "." or ")" after it". The first four are bullets that word processors use.
   - **What it did.** All seven lines kept their markers. In the same paste, `• oil` and `3. Cool.` lost theirs. The page numbers the steps too, so one that isn't mended has two numbers.

### For the owner to decide
These follow the rules as written, and some have been decided before. Each was tried, and could hurt someone. The worst come first.
1. **Adopting a change by hand gives it to a cook who ruled it out, and he's now mailed to come.** Bo rules out walnuts, and they "may have helped". In round two's draft Ann writes them into the usual wording and removes the change, past the warning that its ticks are forgotten. Bo is invited, the trial's page doesn't mention walnuts before he volunteers, and both of his recipes have them. Should removing a change that's being tried again ask whether it's now in the usual recipe?
2. **A cook isn't told when his ticks don't carry,** though the form promises "in this round or a later one".
   - Bo cooks in round one, and rules out walnuts in round two. Ann starts another round from round one, and invites him. He finds nothing ticked, and can be dealt walnuts.
   - Bo ticks all three changes, and is told that there's nothing to test. Walnuts are adopted. In round two he's accepted and gets them in both recipes, with only the introduction to warn him.
3. **A later round isn't blind for anyone who reads the last one's results.** Those show each change's usual and changed wording, marked, and its effect so far. So a cook can look up which batch is which, and how it's expected to score. Each cook who is invited back was mailed a link to them. NOTES.md says only that a cook could work it out from the changes' names.
4. **Her page says that invitations have gone out when none has.** If nobody from the last round can volunteer, nobody is mailed and she waits for them all, as NOTES.md's open question says. If the relay is down when she asks, and she deletes that round and starts another, nobody is ever mailed and she can't ask again.
5. **Earlier pairs can mislead a verdict.** With the butter cut from 115 g to 55 g, browning it still brings its pair. And in a simulation of the verdict's rule, with differences drawn evenly from −2 to +2, a change that does nothing was called clear 10% of the time over five rounds of four testers, against 4% in one round of twenty.
6. **"Back to draft" forgets the deadline.** The field is blank when she opens the trial again, and unless she notices, it never closes by itself.

## 2027-01-08, at 8f74536
This looked where the review above didn't, and found two small bugs in the page. It found no wrong result, lost rating or leak. The bug above is still open.

### What was tried
All of it was on the built server, with a mail relay, and with Chromium for the page.
- **Saved data:** an upgrade from 23b49cd, before rounds were linked, with a half-rated pair and a deadline that passed meanwhile; going back to that release; two servers on one folder; a folder reached through a link; and a log that's cut short, damaged or missing.
- **Size:** 600 cooks through three rounds, whose testers, averages and numbers of mails came out right; 1,200 people in the staff's list; and paging through 60 trials while some closed.
- **Ticks and ratings:** pressing before the page's script has come; unsent ticks while the writer reorders, adds or removes changes, or while the cook volunteers on another device; and an unsent rating through closing, handing back, a password reset and a disabled account.
- **The editor:** the keyboard alone; Back after Save and after Cancel; opening the trial while editing it; and adding a line to a change that another window has removed.
- **Reading:** the marked wordings with fractions, markup, line breaks and Arabic; sorting the results; printing in dark mode; and deadlines in three other languages and time zones.
- **Mail:** a reset link used twice, SITE_URL with a port, a path or a final slash, and mail settings that are missing and then mended.

### Bugs
1. **The editor puts back a line that a change leaves out.** It's minor, since the writer can see the wording reappear.
   - **Input.** In the cookie example, give ingredient 6, the chocolate, to "Add walnuts". Blank its changed wording, so that walnuts replace it, and save. Edit the draft again, and with that line's list of changes focused, press Up and then Down, which ends on "Add walnuts" again. Save, open the trial, and volunteer with the other two changes ruled out.
   - **Right answer.** The batch with walnuts has no chocolate. The editor says "Leave one wording blank to add or drop the line", and she typed nothing after that.
   - **What it did.** The blank wording became "140 g dark chocolate, chopped", and the trial opened with no warning. The batch with walnuts had both, so the trial tests a change that she didn't write.
2. **A step in Hebrew or Arabic is shown out of order if it has a Latin letter, as in °C.** It's minor while the app's own words are only in English.
   - **Input.** The step `לאפות ב-180°C ואז לקרר`, which is "Bake at 180°C and then cool".
   - **Right answer.** From the right, it reads in the order that it was typed, as it does under "Change by change" in the results.
   - **What it did.** In a cook's recipe and in the most promising one, the words on each side of the C changed places. From the right it reads "and then cool C bake at 180°". An Arabic step did the same.

### For the owner to decide
Each was tried, and could hurt someone. The worst come first.
1. **A draft round from before the upgrade forgets ticks.** A cook ruled out walnuts in round one, and round two was still a draft at the upgrade. When it opened he found nothing ticked, and wasn't told why. README.md gives this limit, but neither he nor the writer sees it.
2. **A disabled writer's trial still recruits.** It stayed under "Looking for cooks", and a cook volunteered and rated both batches. With no deadline, nobody can close it, so he never gets results. That nobody can close it was decided before. Should it stop taking volunteers?
3. **Is a space before a unit "spacing"?** Changing `60 g walnuts` to `60g walnuts` in round two lost all three of its pairs, though the editor warned of it. A draft whose only change was `180 °C` to `180°C` had no problem listed. NOTES.md says that spacing isn't a difference, but a test says that joining two words is, and `1 1/2` isn't `11/2`.
4. **Pasting can drop a number or a sign that's part of the recipe.** A step that was wrapped as `Bake for 25 to` and `30. Cool.` lost its 30, and `- 18 °C for an hour` lost its minus. Both follow the rule in NOTES.md, and the writer isn't told what was removed.
5. **The writer isn't told why a change that clearly helped is tried again.** With an introduction of 960 characters there was no room to announce walnuts, so they stayed a change. The button had said that another round "keeps what clearly helped", and the editor gave no reason.
