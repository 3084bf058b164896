# Blind Recipe Trials

This app helps a recipe writer find out whether a change, such as browning the butter, really makes her recipe better. She enters her usual recipe and the changes that she wonders about. Each volunteer cook ticks any changes that they can't make or eat, and is dealt a *pair* of whole, coded recipes that differ in one of the others. They bake both, and rate them in private. When the trial closes, everyone sees each change's average effect, its number of testers, and the most promising recipe.

She can then start another round. It adopts what clearly helped into the usual recipe, drops what clearly hurt, and tries the rest again, adding to the pairs that they already have. She can also invite the last round's cooks back by mail.

Anyone can join, with a code that's mailed to them. Staff can invite members and disable them. Admins also give roles, and can demote or disable each other. NOTES.md has the rules in full.

## Try it
Run this in the project's folder, and wait until it says `Open http://127.0.0.1:8081`:

    stet run --watch

It saves in data/, and prints each mail instead of sending it, so any address will do.

1. **Join as Ann.** Open http://127.0.0.1:8081 and choose "Create an account". Enter `ann@example.com`, the name `Ann` and the password `cookies-and-milk`, and press "Join". The terminal prints lines like these. Enter the code from your own, and press "Join" again.

       mail: not sent, to "ann@example.com": "Your code to join"
       mail:   qnkg-sbuw-buuq

2. **Open a trial.** Choose "New trial", then "Try the cookie example", and then "Open the trial".
3. **Join as Bo.** In a private window, join in the same way with `bo@example.com` and the name `Bo`.
4. **Volunteer.** As Bo, choose "Volunteer" and then "Chocolate chip cookies". Tick "Brown the butter" and "Add walnuts" to rule them out, and press "Deal my two recipes". He gets two batches with random codes, and only one of them rests in the fridge.
5. **Rate both batches.** Scores go from 1 to 9. Give the first batch 8 if its dough rests in the fridge, or 6 if it rests on the counter, and press "Save my rating". Press "On to batch", which ends with the other's code, and rate that one in the same way.
6. **Close the trial.** In Ann's window, press "Close the trial", and then "Close and show results".
7. **Read the results.** Both windows now have this table, and the most promising recipe chills the dough. A verdict needs at least five testers to be clear.

   | Change | Average effect | Testers | Verdict |
   |-|-|-|-|
   | Chill the dough | +2.00 | 1 | May have helped |
   | Brown the butter | – | 0 | Untested |
   | Add walnuts | – | 0 | Untested |

## What's proved, and what's only tested
Something that's proved holds for every request, and something that's tested held in the cases that were tried. The proofs are about the server. They trust Stet's store and sign-in, and say nothing of the page, of timing, of a request that crashes, or of what an earlier release saved.

### Proved for a cook
- A valid offer to cook is accepted. Until closing, you're then sent two whole recipes. One has exactly one change more than the other, and neither has a change that you ruled out.
- What you ruled out in an accepted offer stays ruled out, also in the rounds that follow from that one, for as long as it's being tried. If it has been adopted, you aren't dealt a pair.
- A new pair tests a change that has the fewest cooks and earlier pairs, of those that you haven't ruled out or already tested. If you leave and come back you get the same pair, unless you've ruled out something in it.
- A valid rating is saved as you sent it, for that batch alone. Only you can change your pair or your ratings, and only until the trial closes or its deadline passes.
- Until closing, the pages and lists that others are sent don't depend on your scores or notes. They depend on your ticks only through the change that you test, though that can give the ticks away.
- Until closing, the trial's page adds no hint of which batch has the change, and no other reply depends on which of your codes has it. The recipes themselves often show it, though. What you're told of it after closing is true.

### Proved for a writer
- Only you can change your trial, apart from its closing at the deadline. Only you are sent its draft's page, or the page with all of its wordings while it's open.
- Going back to a draft keeps your recipe and your deadline. Once someone has volunteered, the recipe is fixed, and a closed trial never changes.
- A draft opens only if every mix of its changes has an ingredient and a step, and no cook's two recipes would have the same text.
- When you close early, you can say how many unfinished cooks and which untested changes you accept. It then closes with no more than those.
- Everyone who is signed in is sent the results of a closed trial, and of no other. Each completed pair that wasn't handed back counts once, the right way round.
- A change's effect is the average difference within its pairs, to the nearest hundredth, and it's untested exactly when it has none. Its verdict follows the rule in NOTES.md. The most promising recipe has exactly the changes whose average is above zero.
- Another round adopts what clearly helped, if its introduction has room to say so, drops what clearly hurt, and tries the rest again. A change brings its earlier pairs only if it has the wordings that it had in the round before.
- A closed round's cooks are recorded as invited at most once, and only when you ask. Those who aren't cooking yet are picked, and each one's mail is judged worth sending exactly when they could volunteer.

### Only tested
The rest is tested, and these parts matter most:
- **Two steps that link one round to the next are only tested,** and all that's proved of earlier ticks and pairs relies on them. One keeps the link when a draft is saved, and the other lists the earlier rounds for the results. A slip in either could lose ticks or pairs and leave every proof true. That it all adds up over many rounds, with no cook counted twice, is tested on generated stories.
- Every screen is only tested. That includes sending the boxes that you ticked, the editor, pasting, the direction of text, the writer's figures of progress, and the results' order, notes and marked lines.
- Queueing and sending mail are only tested, and so is skipping a disabled account.
- Some secrets are only tested: that the reply to saving something gives away no rating or tick, that no other reply before closing shows a cook a wording that they weren't dealt or says which is the usual one, that the lists and the editor hide other people's drafts, and that the results don't say who gave which rating.
- It's only tested that the coin tosses are fair, which is what keeps a batch's code from giving the change away.
- It's only tested which wordings count as the same, what the announcement of an adopted change says and whether it fits, that a finished draft does open, and that an open trial does close.
- Stale screens, races, lost replies, crashes and restarts are only tested.

Two rules aren't proved, but are checked whenever anything is saved: only staff can set someone else's name, and a writer can't add a trial beyond her limit.

## Limits
NOTES.md ends with what else the owner has accepted, such as that a curious cook can tell the batches apart.

### A recipe's text
- **The app can't tell a list's marker from text that looks like one.** A pasted `- 18 °C` loses its minus, and a step that wrapped just before `30. Cool.` loses its 30. The writer can put those back in the editor.
- **The app can't tell what language a line is in.** Each line takes its direction from its first letter, and so do titles, introductions, tasting notes, and changes' names and warnings. So a Hebrew or Arabic one that starts with a Latin word, such as a brand's name, runs from the left, and its parts may be out of order. The writer can reword it to start with a letter of its own script.
- **Letters that look alike count as different,** such as a Latin and a Cyrillic a.

### Later rounds
- **The app can't tell what a rewording means.** An adopted change counts as adopted however the writer then edits the lines or the introduction, so she starts a new trial to begin afresh. Nor does it notice if she writes walnuts into another line, or adds them as a new change. So every later round's form warns everyone that the usual recipe may now have something that they ruled out.
- **The app can't tell whether editing other lines makes earlier pairs a poor guide.** If the writer halves the butter, browning it still brings its pairs. She starts a new trial if they shouldn't count.
- **Judging after each round gives chance more tries at a clear verdict.** The bar is the same each time, so a change that does nothing is likelier to be called clear, and then kept or dropped, over several rounds than in one round with as many testers.
- **The last round's results can give the change away,** since they show each change's two wordings.
- **Rounds from older releases carry less.** One that was started before the app linked rounds counts as a new trial, so no ticks carry into it. One that was started before it carried pairs brings none, even if it's still a draft. Their own ticks and pairs do carry onward.

### Invitations
- **The writer may be waiting for someone who can't come.** A cook who can't volunteer, or whose account is disabled, isn't mailed but stays on her list. Leaving them out would give away what they ruled out or have tested, or what only staff may know.
- **"Gone out" means that the mail is queued.** She isn't told if it can't be delivered, and it's given up after three days of failures. A crash just as the relay takes a mail can repeat it, with the same Message-ID.

## Working on it
    stet test --scripts    # needs Node 22.15 or later, Python 3 and Chromium
    stet prove

Start reading at share/plan.stet, which is what a writer enters, and then src/dealing.stet and src/evidence.stet. AGENTS.md says where the rest is.

The page uses Stet's look, data_table, sortable, diff_view, tabs, dialog, toasts, tooltips, avatar and icons. It leaves out combobox, since a cook should read every change and its warning before ruling any out, and menus and shortcuts, since no screen has more than a few actions. Stet has no part for charts, so the bars and the dot plots are CSS.

## Putting it online
Stet's pages are experimental, and `stet doc KNOWN.pages` lists their known bugs.

For a hosting service, run `stet release --verify --target x86_64-linux-gnu` and then `stet deploy docker`, which adds a Dockerfile and out/backup. Ship everything in out/, and give it these settings. `stet doc DEPLOY BACKUPS` has the rest.
- HOST=0.0.0.0 serves other machines, and PORT is 8080 by default. HOSTS lists the names that people call it by, separated by commas, such as notes.example.com or a router's nas.lan or nas.fritz.box. The server refuses any other, apart from an address or a local name such as localhost.
- STET_BEHIND_PROXY=https says that a proxy in front of it handles TLS. With no proxy, as on a local network, set it to `none`. Passwords and cookies then travel unencrypted.
- DATA is the folder that it saves in, which has to be on a disk that lasts. After the first start, set DATA_THERE=1, so that it won't start empty if that disk is missing. Back it up with `out/backup --from FOLDER --to NEW_FOLDER`, and never with cp. Do that before an upgrade too, since an earlier release may refuse what a later one has saved.
- ADMIN_EMAIL and ADMIN_PASSWORD add an admin. Use an address that's yours, since its mail can reset the password. If no admin can sign in, a new address adds another.
- SMTP is the mail relay's HOST:PORT, and SMTP_LOGIN is user:password@HOST if it needs a login. MAIL_FROM is the sender's address, and SITE_URL is where a mail's links lead.
