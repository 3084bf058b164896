# Notes

## Open questions
There are none.

## Rules that always hold
Anyone who is signed in can write a trial, and can cook in someone else's. Staff and admins look after accounts, and have no more rights over a trial than anyone else.

### Who sees what
- A visitor sees no trial, and only its writer sees a draft.
- While a trial is open, everyone sees its title, its introduction, the names and warnings of its changes, and how many cooks it has.
- Until a round closes, a cook sees only their own two recipes and their own ratings in it, and isn't told which recipe has the change.
- Until a round closes, the writer sees who is cooking and how far along they are, but none of its scores or tasting notes. She also sees how many pairs each change has, and by watching that can tell who tests which.
- Nobody is shown what someone else ruled out, in any round, not even the writer. What others are sent depends on a cook's ticks only through which change, if any, that cook tests.
- Only the cook is shown which changes they've already tested.
- Only a round's writer sees who she's waiting for, and she isn't told which of them were mailed.
- An invitation to another round has none of the recipe's wording, and no other cook's name or address.
- After closing, everyone sees each change's average effect, its number of testers, and the most promising recipe.

### Who does what
- Only its writer can edit, open, close or delete a trial. A trial also closes by itself at its deadline.
- Picking a change in the editor never undoes a wording that the writer typed or blanked.
- Going back to a draft loses nothing that the writer entered.
- Once someone has volunteered, the recipe can't be reworded and the trial can't be deleted.
- A closed trial stays closed, and none of its pairs, ratings or results ever changes, whatever happens in another round.
- Invitations to another round go out only when the writer of an open round asks, and only once for each closed round's cooks.
- Nobody cooks in their own trial.
- A cook has one pair of recipes in a trial. They have different codes, and differ in exactly one change.
- A cook never gets a change that they ruled out in this round or an earlier one, in either recipe, whether it's being tested or has been adopted.
- A cook is promised no more about their ticks than the app keeps.
- Only its cook can change a pair or rate a batch, and only while the trial is open.
- A rating always belongs to the recipe that was rated.

### What counts
- Only the difference between one cook's two batches is evidence, so a generous cook counts the same as a harsh one.
- A pair counts only if both batches are rated, and only for the change that it tests.
- A pair counts only for the wordings that it tested.
- No cook counts twice for a change, so none tests a change that has brought a pair of theirs.
- A change with no completed pair, of this round's or brought, is reported as untested, and is never in the most promising recipe.

## Other rules
- A writer can't start a trial while she has 100 that are drafts, open, or closed within the last 24 hours.
- A trial has at most 6 changes, 40 ingredients and 40 steps. A change may reword, add or drop several lines, but no line belongs to two changes.
- A pasted list loses its blank lines. Each line loses one marker at most, from its start, and is dropped if that's all that it has. A marker is:
  - any of `• ● ○ ◦ ▪ ■ · ‣ ▢ ☐`, U+F0A7 and U+F0B7, whatever follows;
  - `-` or `*`, before a space or the line's end;
  - a number up to 40, in the digits 0 to 9, with "." or ")", before a space, a letter or the line's end.
- Each line of a recipe takes its direction from its first letter, wherever it's shown or edited, and a step's number is at the side where it starts. So do titles, each line of an introduction, tasting notes, and changes' names and warnings, also inside the app's own sentences and mails.
- A wording that has only spaces, even invisible ones, leaves its line out.
- When a line first gets a change, an empty changed wording starts as a copy of the usual one. From then on, picking in its list alters neither, even by way of "Never changes". It may be copied again once the line has been saved as never changing, or its change removed. A line that's saved as never changing, and is back on that when the editor is reloaded, starts afresh too.
- A draft opens only if its changes have different names, each always makes a difference, and every mix of them has an ingredient and a step. Spacing, invisible characters and how an accent was typed aren't a difference. Joining two words, as in `60g` for `60 g`, is one.
- An open trial can go back to being a draft until its first cook volunteers. Its deadline is optional, and can be moved or removed until it passes.
- A trial that goes back to a draft keeps its saved deadline in the field, for the writer to keep, move or clear as she opens it. A draft never closes, and opening with a time that has passed is refused. Another round starts with no deadline.
- A volunteer tests whichever change has the fewest cooks in this round plus pairs brought, of those that they haven't ruled out or already tested. Ties, the codes, and which batch comes first are left to chance.
- Someone who has ruled out or already tested every change, counting earlier rounds, is told so and isn't dealt anything. If that's so before they tick anything, the trial's page says so in place of its button. The server doesn't keep the new ticks of a refused offer, and one that's refused for leaving nothing to test says so.
- The form says that ticks are kept once a cook is dealt recipes, and carry only to rounds that follow from this one. Above its button, it says that ticks don't cover the usual recipe, so they should read both recipes before baking. In every later round it adds, for everyone, that the usual recipe may now have something that they ruled out before.
- A score is from 1 to 9. A cook can revise it, and its note, until closing.
- Ticks and ratings that a cook hasn't sent are kept on their device for their account, even through a sign-out, until they're sent or discarded.
- A cook can hand their recipes back, which removes their ratings. If they volunteer again, what they ruled out stays ruled out, and they get the same pair unless they now rule out something in it. A new pair has new codes.
- The most promising recipe has every change whose average effect is above zero. A tie keeps the usual wording. It may be a mix that nobody baked.
- A change "clearly" helped or hurt if the sum of its differences is over twice the root of the sum of their squares, which takes at least five testers. Otherwise it "may have".
- The notes of an unfinished pair are never shown to anyone else.
- Before closing early, the writer is told how many cooks haven't finished and which changes would be untested, which none is if it brought a pair. If either gets worse before she confirms, the trial stays open.
- At closing, each cook who hasn't left is mailed a link to the results.
- Another round keeps what clearly helped, drops what clearly hurt, and tries the rest again. It starts with no cooks. Its introduction gains the name and warning of each change that it keeps, and if those don't fit, the changes are tried again instead. A name or a warning with right-to-left letters takes two more characters there, which are invisible and keep its direction.
- A trial's earlier rounds are the one that it was started from, the one that that was started from, and so on. Two rounds that were started from the same one don't share their ticks or their pairs.
- A trial with earlier rounds has "Round 2", and so on, beside its title on its page and in the lists. Two that were started from the same one have the same number.
- What a cook ruled out in an earlier round stays ruled out, even if they handed their recipes back or skipped a round. If it's tried again, they find it ticked and locked, and may rule out more.
- If it has been adopted, in this round or an earlier one, they can't volunteer. The trial's page tells them alone, by the name that the change had when it was adopted. They can still read the results.
- A change that's renamed or reworded is the same change. Once a draft is saved without it, it's gone, and any that's added is a new one, even with its name or place. The editor warns of that before she removes one that's being tried again.

### Pairs from earlier rounds
- A change that's tried again brings every completed pair that counted for it in the round before, including those that it brought there.
- It brings them only if its own ingredients, and its own steps, have the same usual and changed wordings as in that round, in the same order, with none added or dropped. Spacing, invisible characters and how an accent was typed aren't a difference, and nor is a row with both wordings blank, which is in no recipe. Joining two words is a difference here too. Its name, its warning and other lines may be edited.
- Otherwise it starts from nothing, and later rounds don't get the lost pairs back. Its ticks still carry.
- As she types, the editor shows how many pairs each change brings, or that her rewording has lost them, which it repeats beside Save. Putting the wording back in the draft restores them, even after a save.
- A change that a cook has already tested is one that has brought a pair of theirs, so an unfinished or handed-back pair isn't one. It's marked for them before they volunteer. It may be in both of their recipes, and they may rule it out, which leaves their pair counted.
- In a later round, the writer's progress shows each change's brought pairs beside this round's.
- A change's testers, average, verdict, dots and notes cover this round's completed pairs and those that it brought, each weighing the same. So do the most promising recipe, and what the next round keeps and drops. "5 of 6 cooks rated both batches" counts this round alone.
- A change that brought pairs lists each round that gave it any, oldest first, with that round's own testers and average, and a link to its results. A note from an earlier round says which.
- A round that was started before the app carried pairs brings none, even if it's still a draft. Its own pairs carry onward.

### Inviting the last round's cooks
- The last round's cooks are those who still held a pair, finished or not, at the close of the round that this one was started from. While this one is open, its writer has a button to invite them, unless there were none. Opening a round mails nobody.
- Each is mailed "Another round has opened", with the title, the round's number and a link to it. A cook is skipped if they're already cooking in it, if they couldn't volunteer in it, or if their account is disabled. They couldn't volunteer if something that they ruled out has been adopted, or if they've ruled out or tested every change.
- A mail that's delayed, as when the relay is down, is checked again at each try. It waits while the round is a draft, and is dropped once the round has closed or been deleted.
- In place of the button, her page then says that the invitations have gone out, and names those of the last round's cooks who aren't cooking in this one, or says that she's waiting for nobody. Going back to a draft and opening again keeps the list, and queues no mail.
- After that, no other round that's started from the same closed one has the button or the list, even if the one that invited them is deleted. Asking again is refused.

### Decided by the owner
- **Others can sometimes work out what a cook ruled out,** since a volunteer tests the neediest change that they allow. If Bo and then Cy rule out chilling and walnuts, the writer sees two pairs for browning and none for the others, and so knows just what Cy ruled out. A later volunteer's own deal is a weaker hint, and after closing everyone sees the numbers of testers. Ticks from earlier rounds steer a deal in the same way. Cooks are warned before they volunteer.
- **A cook is only partly blind.** Cooks have to read the changes' names to rule any out, and they follow both recipes, so a curious one can work out which batch is the changed one. The app never says which it is before closing, and asks them to have someone else plate the batches.
- **A change that a pair doesn't test is in both recipes or in neither,** by a coin toss, unless the cook ruled it out. So a change's average is taken over mixes like the most promising recipe, and not only over the usual one.
- **"Everyone" after closing is everyone who is signed in.** They see differences and tasting notes with no names. The writer sees who joins and how many pairs each change has, so she may still work out whose they are.
- **The writer sees no ratings before closing.** She could otherwise close the trial just when the numbers please her.
- **The writer's list keeps cooks who weren't mailed.** Leaving out one who can't volunteer would tell her what they ruled out or have tested, and only staff are shown whose account is disabled. So her list may never empty, and her page warns her of that.
- **Staff have no power over trials.** Anyone can join, so a writer can cook in her own trial from a second account, and five accounts can make a change "clearly" help. Disabling an account leaves its ratings counted and its trials listed and taking volunteers, and nobody can then close one that has no deadline.
- **A writer isn't told why a change that clearly helped is tried again,** when the introduction had no room to announce it.
- **A writer may have 100 trials at a time.** That lets an account add about 55 MB of recipes a day, and doesn't stop someone who has many accounts.
