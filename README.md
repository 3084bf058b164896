# Blind Recipe Trials

A recipe writer enters her usual recipe and the changes that she wonders about. Each volunteer is dealt two complete, coded recipes that differ in one change, bakes both, and rates them in private. When the trial closes, everyone sees each change's average effect, its number of testers, and the most promising recipe. NOTES.md has the rules.

    stet run --watch       # serves it at http://127.0.0.1:8081, and prints the mail that it would send
    stet test --scripts    # runs the tests, which need Node 22.15 or later, Python 3 and Chromium
    stet prove

To try it, create an account, choose "New trial" and then "Try the cookie example", and open that. Volunteer from a second account, in a private window.

Anyone can join, with a code that's mailed to them. Staff can invite members and disable them. Admins also give roles, and can demote or disable each other.

## What's proved
For every call that saves anything (src/state.stet and src/rules.stet):
- Only its writer changes a trial, apart from closing it at its deadline. An open trial that has had a volunteer is never reworded, deleted or made a draft again, and a closed one never changes.
- Only its cook changes a pair or a rating, only before closing and the deadline, and never in their own trial.
- A change that a cook has ruled out stays ruled out.
- A rating is for one of the two batches that its cook holds, and doesn't outlive that pair.

For dealing (src/dealing.stet):
- In both recipes of any pair, each line of a ruled-out change has its usual wording. The tested change's lines are usual in one recipe and changed in the other, and no other line differs. Passing on a cook's ticks, and putting the lines together into the recipes that they're sent, are only tested.
- A pair is dealt unless every change is ruled out, and it tests an allowed change with the fewest cooks. Counting those cooks is only tested.

For the results (src/evidence.stet):
- A change's testers are its completed pairs, and its effect is the average difference within them, to the nearest hundredth. It's untested exactly when it has none.
- The changes that are chosen for the most promising recipe are exactly those with an average above zero.
- Matching the saved ratings to their pairs, and whether a result is called clear, are only tested.

For privacy (src/access.stet): apart from the store's own rules and indexes, code can look inside a pair or a rating only as its cook, or through one function that refuses unless the trial has closed.

## What's only tested
- That no reply gives away a score or a note before closing, or shows a cook another's pair or a wording that they weren't dealt. src/access.tests plays each scene twice with a different secret, and compares the replies.
- That drafts are hidden, that only a finished one opens, and that the coin tosses are fair.
- Every screen and its figures, the mail, and what happens with stale screens, races, lost replies, crashes and restarts.

## Reading the code
Start with share/plan.stet, which is what a writer enters, and then src/dealing.stet and src/evidence.stet. src/access.stet says who may see and do what, and src/trial_page.stet picks what each person is shown. The page starts in site/src/app.stet.

The page uses Stet's look, data_table, sortable, diff_view, tabs, dialog, toasts, tooltips, avatar and icons. It leaves out combobox, since a cook should read every change and its warning before ruling any out, and menus and shortcuts, since no screen has more than a few actions. Stet has no part for charts, so the bars and the dot plots are CSS.

## Putting it online
Stet's pages are experimental, and `stet doc KNOWN.pages` lists their known bugs.

For a hosting service, run `stet release --verify --target x86_64-linux-gnu` and then `stet deploy docker`, which adds a Dockerfile and out/backup. Ship everything in out/, and give it these settings. `stet doc DEPLOY BACKUPS` has the rest.
- HOST=0.0.0.0 serves other machines, and PORT is 8080 by default. HOSTS lists the names that people call it by, separated by commas, such as notes.example.com or a router's nas.lan or nas.fritz.box. The server refuses any other, apart from an address or a local name such as localhost.
- STET_BEHIND_PROXY=https says that a proxy in front of it handles TLS. With no proxy, as on a local network, set it to `none`. Passwords and cookies then travel unencrypted.
- DATA is the folder that it saves in, which has to be on a disk that lasts. After the first start, set DATA_THERE=1, so that it won't start empty if that disk is missing. Back it up with `out/backup --from FOLDER --to NEW_FOLDER`, and never with cp.
- ADMIN_EMAIL and ADMIN_PASSWORD add an admin. Use an address that's yours, since its mail can reset the password. If no admin can sign in, a new address adds another.
- SMTP is the mail relay's HOST:PORT, and SMTP_LOGIN is user:password@HOST if it needs a login. MAIL_FROM is the sender's address, and SITE_URL is where a mail's links lead.
