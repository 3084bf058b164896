# Notes

## Open questions
- **How blind can a cook be?** Cooks have to read the changes' names to rule any out, and they follow both recipes, so a curious one can work out which batch is the changed one. The app never says which it is, and asks them to have someone else plate the batches.
- **What about the changes that a pair doesn't test?** Each is in both recipes or in neither, by a coin toss, unless the cook ruled it out. So a change's average is taken over mixes like the most promising recipe, and not only over the usual one.
- **Who is "everyone" after closing?** Everyone who is signed in. They see differences and tasting notes with no names. In a small trial the writer, who knows who took part, may still guess whose they are.
- **May the writer see ratings before closing?** No. She could otherwise close the trial just when the numbers please her.

## Rules that always hold
Anyone who is signed in can write a trial, and can cook in someone else's. Staff and admins look after accounts, and have no more rights over a trial than anyone else.

### Who sees what
- A visitor sees no trial, and only its writer sees a draft.
- While a trial is open, everyone sees its title, its introduction, the names and warnings of its changes, and how many cooks it has.
- Until closing, a cook sees only their own two recipes and their own ratings, and isn't told which recipe has the change.
- Until closing, the writer sees who is cooking and how far along they are, but no score and no tasting note.
- Nobody is shown what someone else ruled out.
- After closing, everyone sees each change's average effect, its number of testers, and the most promising recipe.

### Who does what
- Only its writer can edit, open, close or delete a trial. A trial also closes by itself at its deadline.
- Once someone has volunteered, the recipe can't be reworded and the trial can't be deleted.
- A closed trial stays closed, and none of its pairs or ratings ever changes.
- Nobody cooks in their own trial.
- A cook has one pair of recipes in a trial. They have different codes, and differ in exactly one change.
- A cook never gets a change that they ruled out, in either recipe.
- Only its cook can change a pair or rate a batch, and only while the trial is open.
- A rating always belongs to the recipe that was rated.

### What counts
- Only the difference between one cook's two batches is evidence, so a generous cook counts the same as a harsh one.
- A pair counts only if both batches are rated, and only for the change that it tests.
- A change with no completed pair is reported as untested, and is never in the most promising recipe.

## Other rules
