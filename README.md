# Blind Recipe Trials

A recipe writer enters her usual recipe and the changes that she wonders about. Each volunteer is dealt two complete, coded recipes that differ in one change, bakes both, and rates them in private. When the trial closes, everyone sees each change's average effect, its number of testers, and the most promising recipe. NOTES.md has the rules.

    stet run --watch       # serves it at http://127.0.0.1:8081, and prints the mail that it would send
    stet test --scripts    # runs the tests, which need Node 22.15 or later, Python 3 and Chromium
    stet prove

To try it, create an account, choose "New trial" and then "Try the cookie example", and open that. Volunteer from a second account, in a private window.

Anyone can join, with a code that's mailed to them. Staff can invite members and disable them. Admins also give roles, and can demote or disable each other.

## A recipe's text
A pasted list loses its bullets and numbers, as NOTES.md says. **The app can't tell a marker from text that looks like one,** so `- 18 °C` loses its minus, and a step that wrapped just before `30. Cool.` loses its 30. The writer can put those back in the editor.

Each line takes its direction from its first letter, and so do titles, introductions, tasting notes, and changes' names and warnings. **The app can't tell what language a line is in,** so a Hebrew or Arabic one that starts with a Latin word, such as a brand's name, runs from the left, and its parts may be out of order. The writer can reword it to start with a letter of its own script.

## Later rounds
A writer can start another round from a closed trial. What a cook ruled out, in an offer that was accepted, stays ruled out in each round that follows from that one, and if it has been adopted into the usual recipe, they can't volunteer. That has two limits:
- **The app can't tell what a rewording means.** An adopted change counts as adopted however the writer then edits the lines or the introduction, so she starts a new trial to begin afresh. Nor does it notice if she writes walnuts into another line, or adds them as a new change. So every later round's form warns that the usual recipe may now have something that the cook ruled out.
- **Rounds that were started before the app linked them count as new trials,** so no ticks carry into them. A round that's started from one of them now does get its ticks.

The evidence adds up too. A change that's tried again with the same wordings brings its completed pairs, and nobody tests it twice. A round that was started before the app carried pairs brings none, though its own carry onward. That also has two limits:
- **The app can't tell whether editing other lines makes earlier pairs a poor guide.** If the writer halves the butter, browning it still brings its pairs. She starts a new trial if they shouldn't count.
- **Judging after each round gives chance more tries at a clear verdict.** The bar is the same each time, so a change that does nothing is likelier to be called clear, and then kept or dropped, over several rounds than in one round with as many testers.

While a later round is open, its writer can invite the last round's cooks back by mail, once. Her page then lists those who aren't cooking yet. That has two limits as well:
- **She may be waiting for someone who can't come.** A cook who can't volunteer, or whose account is disabled, isn't mailed but stays on her list. Leaving them out would give away what they ruled out.
- **"Gone out" means that the mail is queued.** She isn't told if it can't be delivered, and it's given up after three days of failures. A crash just as the relay takes a mail can repeat it, with the same Message-ID.

## What's proved
The proofs are about the server, from a call's arguments to its result. They trust Stet's store and sign-in, and say nothing of the page, of timing, or of a call that panics.

A cook's *pair* is their two recipes, and their *ticks* are the changes that they ruled out. A later round has a *link* to the one before, which lists the changes that were adopted and those that are tried again. A change *brings* a pair if that was completed in an earlier round and counts in this one.

**Two steps between rounds are only tested,** and what's proved of earlier ticks and pairs relies on them. One keeps a round's link when its draft is saved, and the other hands the results their list of earlier rounds. A slip there could lose ticks or pairs and leave every proof true, since the claims use the same code (`State.revised_origin` and `State.sources` in src/state_rounds.stet).

**For every call that saves anything** (src/state_rules.stet and src/rules.stet). These are also checked at run time. They don't vouch for what an earlier release saved.
- Only its writer changes a trial, apart from closing it at its deadline. A closed one never changes.
- Once a trial has had a volunteer, it's never reworded, deleted or made a draft again, and the pairs that it brings are fixed.
- A trial that goes back to a draft keeps its recipe, its link and its deadline, and a draft keeps that deadline until it opens. A new draft has none. Its writer is sent the kept one (src/trial_page.stet), and that her page puts it in the field is only tested.
- A draft opens only if every mix of its changes has an ingredient and a step, and reads differently when any other change is added (src/readiness.stet). A pair has only its own trial's changes, so its two recipes never have the same text.
- Only its cook changes a pair or a rating, only before closing and the deadline, and never in their own trial.
- A change that a cook has ruled out stays ruled out. Their pair keeps its changes and codes, even if they leave and come back, until they rule out something in it.
- A round is started only from a closed trial. Its link is never lost or moved, and forgets a change only when the writer removes that from the draft, but this relies on the first of those two steps.
- A change brings pairs only if it's being tried again, with the wordings that it had in the round before. What counts as the same wordings (share/wordings.stet) is only tested.
- A closed round's cooks are recorded as invited only by the writer of an open round that was started from it, before its deadline. That record is never changed or removed.
- A cook is never dealt a test of a change that has brought a pair of theirs.
- What a cook ruled out in an earlier round stays ruled out while it's being tried again. If it has been adopted, they aren't dealt a pair.
- A rating is for one of the two batches that its cook holds, and doesn't outlive that pair.

**From a cook's ticks to their recipes** (src/cook_history.stet, src/volunteering.stet, src/ticks_to_recipes.stet and src/trial_page.stet):
- A valid offer to cook is accepted. The pair that's saved rules out just what the cook ticked in this offer, in an accepted one for this trial, or in an earlier round for a change that's still being tried.
- Before volunteering, a cook is sent just the changes that they've already ruled out, and those that have brought a pair of theirs.
- They're told instead that they can't cook exactly when a change that they ruled out has been adopted. Which changes that message names is only tested.
- Of the changes that its cook hasn't ruled out or already tested, a new pair tests one with the fewest cooks in this round plus pairs brought. It has codes that the cook hasn't had in that trial.
- Until closing, a cook is sent the two whole recipes of their saved pair, with their own ratings. One has exactly one change more than the other, and neither has a change that they ruled out.

**From the ratings to the results** (src/tasting.stet, src/brought_pairs.stet, src/evidence.stet, src/results.stet and src/trial_page.stet):
- A valid rating is accepted, and saved as it was sent, for that batch alone.
- When a writer closes a trial early, she can say how many unfinished cooks and which untested changes she accepts. It then closes with no more than those.
- Everyone who is signed in is sent the results of a closed trial, and of no other. Each pair that wasn't handed back counts once, with its usual and changed ratings the right way round.
- An earlier round's pairs count for a change exactly when every round since has brought them. A cook whose earlier pair counts is taken to have tested that change (src/state_spec.stet). The number who rated both batches is this round's alone.
- Every change is reported. Its testers are its completed pairs, including those that it brought, and it's untested exactly when it has none. Its effect is the average difference within them, to the nearest hundredth.
- Its verdict follows the rule in NOTES.md, and is never clear with fewer than five testers.
- It has the figures of each round that gave it a pair. Any note that it shows is from one of its completed pairs, and has that pair's round.
- The most promising recipe is the whole recipe with exactly the changes whose average, before rounding, is above zero.
- A cook who is told which batch was which is told the truth.
- Another round drops what clearly hurt, adopts what clearly helped, and tries the rest again (src/follow_up.stet and src/drafting.stet). If the introduction has no room to announce what helped, that's tried again too. What the announcement says, and whether it fits, is only tested.
- In that round's new draft, any mix of changes reads as it did before, with the adopted ones added. Its link is right, and each change that's tried again keeps its wordings, and so brings its pairs.

**For invitations** (src/inviting.stet, src/invitation_mail.stet and src/access.stet):
- Asking for them succeeds exactly when the caller's round is open and before its deadline, and her round before it had cooks who haven't been invited. They're then recorded as invited.
- The cooks who are picked for a mail are just those of them who aren't cooking in this round, once each. A refused call picks nobody. The compiler lets no other code call the function that queues their mail (src/main.stet).
- At each try, a mail is judged worth sending exactly when its cook could volunteer. Its message is made from the title and the round's number alone.
- The list that's worked out for the writer names just the last round's cooks who aren't cooking in this one, and only in the round that invited them.

The mail itself is only tested: queueing one for each cook who was picked, adding the address and the link, skipping a disabled account, and sending it. So is giving her page the list.

**For privacy** (src/privacy.stet). Six queries tell people about trials. Of all that's saved of pairs and ratings, their replies and refusals depend only on:
- the caller's own, and how many cooks each trial has;
- for a trial's writer, whether anyone has volunteered, who is cooking, which change each tests and how many batches they've rated;
- once a trial has closed, and not just passed its deadline, each pair's tested change and ratings.

So those replies, including the list of cooks that a writer is waiting for, depend on someone else's ticks only through the change that they test. **That can still give the ticks away,** as NOTES.md explains. **That the results don't tell the writer who gave which rating is only tested.** A query that's added later needs a proof of its own.

**For blindness** (src/blindness.stet). Until closing:
- A trial's page tells a cook nothing of their pair or of the wordings but their two codes and the recipe under each. So it adds no hint of which batch has the change.
- Swapping which of their codes has the change makes no difference to any other reply or refusal. That covers their kitchen, the lists, another trial's page, this one's once they've left, and volunteering, rating and leaving.
- The reply to volunteering doesn't depend on what they're dealt.
- The compiler refuses any other call that looks inside the caller's pair (src/main.stet).

**The recipes themselves often give the change away,** as NOTES.md explains. In a later round, so do the last round's results, which show each change's two wordings.

**For access** (src/trial_page.stet, src/access.stet and src/main.stet):
- Only its writer is sent a draft's page, or the writer's view of an open trial, which has all the wordings.
- Apart from the store's rules and indexes, code has three ways to look inside a pair or a rating. One is as its cook, and one gives nothing until the trial has closed. The third says whether a cook could volunteer, and only the job that mails invitations can use it.

## What's only tested
- That no mutation's reply gives away a rating or a cook's ticks, and that no other reply before closing shows a cook a wording that they weren't dealt. src/access.tests plays each scene twice with a different secret, and compares the replies. Its scenes include the writer, cooks who left or came back, and a trial that's past its deadline and not yet closed. A full disk holds that last one open, so no mutation is saved in it.
- That the lists, and the replies to volunteering, rating and leaving, don't say which wording is the usual one (src/blindness.tests).
- That the steps proved for rounds add up over a whole family of them. src/cook_history_model.tests reads each cook's recipes in generated stories, where changes are adopted, dropped, renamed, replaced and made usual by hand. It also reads what the form and a refusal tell them of their ticks.
- That pairs add up over a whole family of rounds, so that no cook counts twice, each pair tested the wordings that it counts for, and a closed round's results never change. src/brought_pairs_model.tests compares the deals and the results with a plain model, in generated stories where changes are reworded, put back, settled and replaced.
- That over a whole family of rounds, the right cooks are mailed and waited for. src/brought_pairs_model.tests compares those with its model too.
- That picking a change in the editor never undoes a wording. src/editor_model.tests compares both wordings with a plain model, in generated edits with saves and reloads between them.
- Which markers a pasted line loses, and that what people write has its own direction. src/direction.tests checks that on the screens and in the mails, and leaves the order of the words to the browser.
- Each round's number, and the pairs that the editor says a change brings.
- That the coin tosses are fair, which is what keeps a batch's code from telling whether it has the change.
- That the lists and the editor hide a draft from everyone but its writer, that a finished draft does open and an open trial does close, that its changes have different names, and that a difference is more than spacing or invisible characters. Letters that look alike, such as a Latin and a Cyrillic a, count as different.
- The writer's figures of progress. src/trial_page.tests compares those, each cook's page and the results with a plain model, on generated stories.
- In the results, the order of everything, that no note is missing, each change's wordings, the marked lines, and that a cook is shown their own pair and its changes' names. Also, that another round starts with no cooks.
- Every screen and its figures, including that the form sends the boxes that were ticked, the mail, and what happens with stale screens, races, lost replies, crashes and restarts.

Two rules are checked on every call that saves anything, and aren't proved: only staff can set someone else's name, and a writer can't add a trial beyond her limit.

## Reading the code
Start with share/plan.stet, which is what a writer enters, and then src/dealing.stet, src/cook_history.stet, src/brought_pairs.stet and src/evidence.stet. src/access.stet says who may see and do what, and src/trial_page.stet picks what each person is shown. Claims speak of the saved rows through src/state_spec.stet. The page starts in site/src/app.stet.

The page uses Stet's look, data_table, sortable, diff_view, tabs, dialog, toasts, tooltips, avatar and icons. It leaves out combobox, since a cook should read every change and its warning before ruling any out, and menus and shortcuts, since no screen has more than a few actions. Stet has no part for charts, so the bars and the dot plots are CSS.

## Putting it online
Stet's pages are experimental, and `stet doc KNOWN.pages` lists their known bugs.

For a hosting service, run `stet release --verify --target x86_64-linux-gnu` and then `stet deploy docker`, which adds a Dockerfile and out/backup. Ship everything in out/, and give it these settings. `stet doc DEPLOY BACKUPS` has the rest.
- HOST=0.0.0.0 serves other machines, and PORT is 8080 by default. HOSTS lists the names that people call it by, separated by commas, such as notes.example.com or a router's nas.lan or nas.fritz.box. The server refuses any other, apart from an address or a local name such as localhost.
- STET_BEHIND_PROXY=https says that a proxy in front of it handles TLS. With no proxy, as on a local network, set it to `none`. Passwords and cookies then travel unencrypted.
- DATA is the folder that it saves in, which has to be on a disk that lasts. After the first start, set DATA_THERE=1, so that it won't start empty if that disk is missing. Back it up with `out/backup --from FOLDER --to NEW_FOLDER`, and never with cp. Do that before an upgrade too, since an earlier release may refuse what a later one has saved.
- ADMIN_EMAIL and ADMIN_PASSWORD add an admin. Use an address that's yours, since its mail can reset the password. If no admin can sign in, a new address adds another.
- SMTP is the mail relay's HOST:PORT, and SMTP_LOGIN is user:password@HOST if it needs a login. MAIL_FROM is the sender's address, and SITE_URL is where a mail's links lead.
