# Notes

## Open questions
There are none.

## Rules that always hold

### Who sees what
- A visitor sees no trial, and only its writer sees a draft.
- While a trial is open, everyone who is signed in sees its title, its introduction, the names and warnings of its changes, and how many cooks it has.
- Until a round closes, a cook sees only their own two recipes and their own ratings in it, and isn't told which recipe has the change.
- Until a round closes, the writer sees who is cooking, how far along they are and how many pairs each change has. She sees none of its scores or tasting notes, or she could close it just when they please her.
- Nobody is shown what someone else ruled out, in any round, not even the writer. What others are sent depends on a cook's ticks only through which change, if any, that cook tests.
- Only the cook is shown which changes they've already tested.
- Only a round's writer sees who she's waiting for, and she isn't told which of them were mailed.
- An invitation to another round has none of the recipe's wording, and no other cook's name or address.
- After closing, everyone who is signed in sees each change's average effect, its number of testers, and the most promising recipe. Differences and tasting notes are shown with no names, and nobody else ever sees the notes of an unfinished pair.

### Who does what
- Anyone who is signed in can write a trial, and can cook in any but their own. Staff and admins have no more rights over a trial than anyone else.
- Only its writer can edit, open, close or delete a trial. An open trial also closes by itself at its deadline, and a draft never does.
- Picking a change in the editor never undoes a wording that the writer typed or blanked.
- Until its first cook volunteers, an open trial can go back to a draft, which loses nothing that the writer entered. Its saved deadline is in the field, for her to keep, move or clear as she opens it again.
- Once someone has volunteered, the recipe can't be reworded and the trial can't be deleted.
- A closed trial stays closed, and none of its pairs, ratings or results ever changes, whatever happens in another round.
- Invitations go out only when the writer of an open round asks, and only once for each closed round's cooks, even if the round that invited them is deleted.
- A cook has one pair of recipes in a trial. They have different codes, and differ in exactly one change.
- A cook never gets a change that they ruled out, in either recipe. A tick is kept once its offer is accepted, and holds in that round and each that follows from it, even if the cook hands their recipes back or skips a round. While the change is being tried, they find it ticked and locked, and may rule out more. Once it has been adopted, they can't volunteer.
- A cook is promised no more about their ticks than the app keeps.
- Only its cook can change a pair or rate a batch, and only while the trial is open.
- A rating always belongs to the recipe that was rated.

### What counts
- Only the difference between one cook's two batches is evidence, so a generous cook counts the same as a harsh one.
- A pair counts only if both batches are rated, and only for the change and the wordings that it tested.
- No cook counts twice for a change, so none tests a change that has brought a pair of theirs.
- A change with no completed pair, of this round's or brought, is reported as untested, and is never in the most promising recipe.

## Other rules

### Writing a trial
- A writer can't start a trial while she has 100 that are drafts, open, or closed within the last 24 hours.
- A trial has at most 6 changes, 40 ingredients and 40 steps. A change may reword, add or drop several lines, but no line belongs to two changes.
- A pasted list loses its blank lines. Each line loses one marker at most, from its start, and is dropped if that's all that it has. A marker is:
  - any of `• ● ○ ◦ ▪ ■ · ‣ ▢ ☐`, U+F0A7 and U+F0B7, whatever follows;
  - `-` or `*`, before a space or the line's end;
  - a number up to 40, in the digits 0 to 9, with "." or ")", before a space, a letter or the line's end.
- What people write keeps its own direction in the editor, in each line of an introduction, and inside the app's own sentences and mails. A step's number is at the side where it starts.
- A wording that has only spaces, even invisible ones, leaves its line out.
- When a line first gets a change, an empty changed wording starts as a copy of the usual one. Going by way of "Never changes" doesn't make a pick the first. It may be copied again once the line has been saved as never changing, or its change removed. A line that's saved as never changing, and is back on that when the editor is reloaded, starts afresh too.
- Wherever names or wordings are compared, spacing, invisible characters and how an accent was typed aren't a difference. Joining two words, as in `60g` for `60 g`, is one.
- A draft opens only if its changes have different names, each always makes a difference, and every mix of them has an ingredient and a step.
- A deadline is optional, and can be moved or removed until it passes. A time that has passed is refused.

### Cooking
- A volunteer tests whichever change has the fewest cooks in this round plus pairs brought, of those that they haven't ruled out or already tested. Ties, the codes, and which batch comes first are left to chance.
- Any other change is in both recipes or in neither, by a coin toss, unless the cook ruled it out. So a change's average is taken over mixes like the most promising recipe, and not only over the usual one.
- Someone who has ruled out or already tested every change is told so, and that their new ticks weren't kept, and isn't dealt anything. If that's so before they tick anything, the trial's page says so in place of its button.
- The form says when ticks are kept and how far they carry, and warns that others may work them out. Above its button, it says that ticks don't cover the usual recipe, so a cook should read both recipes before baking.
- A cook can revise a score, and its note, until closing.
- Ticks and ratings that a cook hasn't sent are kept on their device for their account, even through a sign-out, until they're sent or discarded.
- A cook can hand their recipes back, which removes their ratings. If they volunteer again, they get the same pair unless they now rule out something in it. A new pair has new codes.

### Closing and the results
- Before closing early, the writer is told how many cooks haven't finished and which changes would be untested. If either gets worse before she confirms, the trial stays open.
- At closing, each cook who hasn't left is mailed a link to the results, unless their account is disabled.
- The most promising recipe has every change whose average effect is above zero. A tie keeps the usual wording. It may be a mix that nobody baked.
- A change "clearly" helped or hurt if the sum of its differences is over twice the root of the sum of their squares, which takes at least five testers. Otherwise it "may have".

### Later rounds
- Another round starts with no cooks and no deadline. Its introduction gains the name and warning of each change that it adopts. If those don't fit, the changes are tried again instead, and the writer isn't told why. A name or a warning with right-to-left letters takes two more characters there, which are invisible and keep its direction.
- A trial's earlier rounds are the one that it was started from, the one that that was started from, and so on. Two rounds that were started from the same one share nothing of their own, but have the same number. That's shown as "Round 2", and so on, beside the title on its page and in the lists.
- A cook who ruled out an adopted change is told so on the trial's page, by the name that it had when it was adopted. They can still read the results.
- A change that's renamed or reworded is the same change, and keeps its ticks. Once a draft is saved without it, it's gone, and any that's added is a new one, even with its name or place. The editor warns of that before she removes one that's being tried again.

### Pairs from earlier rounds
- A change that's tried again brings every completed pair that counted for it in the round before, including those that it brought there.
- It brings them only if its own ingredients, and its own steps, have the same usual and changed wordings as in that round, in the same order, with none added or dropped. A row with both wordings blank is in no recipe, and is ignored. Its name, its warning and other lines may be edited. Otherwise it starts from nothing, and later rounds don't get the lost pairs back.
- As she types, the editor shows how many pairs each change brings, or that her rewording has lost them, which it repeats beside Save. Putting the wording back in the draft restores them, even after a save.
- A change that a cook has already tested is one that has brought a pair of theirs, so an unfinished or handed-back pair isn't one. It's marked for them before they volunteer. They may rule it out, which leaves their pair counted.
- In a later round, the writer's progress shows each change's brought pairs beside this round's.
- A change's testers, average, verdict, dots and notes cover this round's completed pairs and those that it brought, each weighing the same. So do the most promising recipe, and what the next round keeps and drops. "5 of 6 cooks rated both batches" counts this round alone.
- A change that brought pairs lists each round that gave it any, oldest first, with that round's own testers and average, and a link to its results. A note from an earlier round says which.

### Inviting the last round's cooks
- The last round's cooks are those who still held a pair, finished or not, at the close of the round that this one was started from. While this one is open, its writer has a button to invite them, unless there were none. Opening a round mails nobody.
- Each is mailed "Another round has opened", with the title, the round's number and a link to it. A cook is skipped if they're already cooking in it, if they couldn't volunteer in it, or if their account is disabled.
- A mail that's delayed, as when the relay is down, is checked again at each try. It waits while the round is a draft, and is dropped once the round has closed or been deleted.
- In place of the button, her page then says that the invitations have gone out, and names those who aren't cooking in this round, or says that she's waiting for nobody. It warns her that some may never come. The list outlasts a spell as a draft, and opening again queues no mail.
- No other round that's started from the same closed one then has the button or the list.

### What the owner has accepted
- **Others can sometimes work out what a cook ruled out,** since a volunteer tests the neediest change that they allow. If Bo and then Cy rule out chilling and walnuts, the writer sees two pairs for browning and none for the others, and so knows just what Cy ruled out. A later volunteer's own deal is a weaker hint, and after closing everyone sees the numbers of testers. Ticks from earlier rounds steer a deal in the same way.
- **The writer may work out whose a rating is,** after closing, since she can tell who tests which change by watching her counts.
- **A cook is only partly blind.** Cooks have to read the changes' names to rule any out, and they follow both recipes, so a curious one can work out which batch is the changed one. The app asks them to have someone else plate the batches.
- **Nothing stops one person from having many accounts.** So a writer can cook in her own trial, and five accounts can make a change "clearly" help. Each account can add about 55 MB of recipes a day.
- **Disabling an account leaves its ratings counted,** and its trials listed and taking volunteers. Nobody can then close one that has no deadline.
