# Reviews

## 2027-01-08, at 582c49a
This found one small bug. It found no wrong result, lost rating or leak, and nothing wrong with invitations.

### What was tried
All of it was on the built server, with a real mail relay, and with Chromium for the page.
- **Invitations:** a visitor, a cook and an admin asking; eight presses at once; two rounds from the same one; a kill with the relay down; addresses that the relay refuses or defers; unusual addresses; and a title with line breaks and control characters.
- **Trials:** 36 cooks volunteering together, whose known effects came out right and carried into round two; a kill while eight were rating; 60 trials with one deadline; deadlines in 9999, half typed, and at a change of the clocks; and odd ids and cursors.
- **The page:** double clicks; the editor and a rating in two windows; reloads with unsaved rows, ticks and scores; going offline; nine tabs; two people on one browser; printing; and the largest plan, also at a phone's width.
- **Accounts:** inviting an existing member, staff acting on an admin, and joining with an address that's taken or invited.

### Bugs
1. **A pasted list keeps many of its bullets and numbers.** It's minor, since the writer sees them and can delete them by hand.
   - **Input.** In "New trial", paste the ingredients `● 2 eggs`, `◦ salt`, `·` tab `flour`, U+F0B7 tab `milk` and `•sugar`, and the steps `1)Mix.` and `2.Bake.`, one on each line.
   - **Right answer.** `2 eggs`, `salt`, `flour`, `milk`, `sugar`, `Mix.` and `Bake.` NOTES.md says that a pasted list loses "its bullets, and any number up to 40 that starts a line with "." or ")" after it". The first four are bullets that word processors use.
   - **What it did.** All seven lines kept their markers. In the same paste, `• oil` and `3. Cool.` lost theirs. The page numbers the steps too, so one that isn't mended has two numbers.

### For the owner to decide
These follow the rules as written, and some have been decided before. Each was tried, and could hurt someone. The worst come first.
1. **Adopting a change by hand gives it to a cook who ruled it out, and he's now mailed to come.** Bo rules out walnuts, and they "may have helped". In round two's draft Ann writes them into the usual wording and removes the change, past the warning that its ticks are forgotten. Bo is invited, the trial's page doesn't mention walnuts before he volunteers, and both of his recipes have them. Should removing a change that's being tried again ask whether it's now in the usual recipe?
2. **A cook isn't told when his ticks don't carry,** though the form promises "in this round or a later one".
   - Bo cooks in round one, and rules out walnuts in round two. Ann starts another round from round one, and invites him. He finds nothing ticked, and can be dealt walnuts.
   - Bo ticks all three changes, and is told that there's nothing to test. Walnuts are adopted. In round two he's accepted and gets them in both recipes, with only the introduction to warn him.
3. **A later round isn't blind for anyone who reads the last one's results.** Those show each change's usual and changed wording, marked, and its effect so far. So a cook can look up which batch is which, and how it's expected to score. Each cook who is invited back was mailed a link to them. NOTES.md says only that a cook could work it out from the changes' names.
4. **Her page says that invitations have gone out when none has.** If nobody from the last round can volunteer, nobody is mailed and she waits for them all, as NOTES.md's open question says. If the relay is down when she asks, and she deletes that round and starts another, nobody is ever mailed and she can't ask again.
5. **Earlier pairs can mislead a verdict.** With the butter cut from 115 g to 55 g, browning it still brings its pair. And in a simulation of the verdict's rule, with differences drawn evenly from −2 to +2, a change that does nothing was called clear 10% of the time over five rounds of four testers, against 4% in one round of twenty.
6. **"Back to draft" forgets the deadline.** The field is blank when she opens the trial again, and unless she notices, it never closes by itself.
