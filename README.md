# What Can I Use Instead

This web app is the question desk of a Japanese recipe site, for home cooks who can't get an ingredient. A cook says what they're missing and what job it does in the dish, and ticks what they have and what they avoid. An editor picks or writes a substitution. If the cook lacks a part of that too, the app swaps in another saved substitution, up to two levels deep, and scales the amounts. The result is a *draft*, which the cook only sees once an editor has read and approved it.

An editor can first send the cook a *check*, such as "Do you have honey?", which takes a Yes or a No. If nothing will work, the editor answers in words alone. [NOTES.md](NOTES.md) has the rules in full.

## Answering a first question
You need Stet, and Node 22.15 or later. Start the server from this folder:

    ADMIN_EMAIL=eri@example.com ADMIN_PASSWORD=miso-soup-for-two stet run --watch

1. Open http://127.0.0.1:8081, and sign in with that address and password. You're an admin, which makes you an editor too. Press "Load the starter set" to get some common ingredients and substitutions.
2. Open the same address in a private window, where you'll be the cook. Press "Create an account", enter ann@example.com, the name Ann and a long password, and press "Join". The server prints its mail in the terminal, so copy the code from there and press "Join" again.
3. As Ann, go to "My kitchen", and tick "Have" for White wine, Water and Sugar.
4. Go to "Ask". Choose Mirin, enter 3 tbsp, pick "Sweetness", and press "Send to the editors".
5. As the editor, go to "Desk" and open Mirin. One saved substitution is sake and sugar. Ann has no sake, so the app has swapped in wine and water. Press "Make a draft".
6. Read the draft, type "Simmer it well." under it, and press "Approve and send".

Ann is mailed a link to her question, whose page now shows your words, a method and these amounts:

| For 3 tbsp Mirin, measure out | |
|-|-|
| White wine | 2 tbsp |
| Water | 1 tbsp |
| Sugar | 1 tbsp |

If Ann had changed her lists before step 6, the draft couldn't have been approved. You'd be offered "Make it again and send", which only sends it if it comes out the same.

Anyone can join as a cook. On the People screen, editors invite and disable cooks, and admins give out roles.

## What's proved
`stet prove --thorough` proves these things about the server, for every input.

- **A draft suits its cook.** When it's saved, and again when it's sent, it ends only in ingredients that they have. It never uses one that they avoid, the one being replaced or a retired substitution. It follows saved substitutions for what was asked, and an editor can make one whenever those allow it.
- **Only an approved draft is sent.** It goes out in the editor's name, exactly as their page had it, and is never changed afterward. If the cook's lists have changed, it's only sent if making it again gives the same parts and swaps.
- **Nothing is sent from a page that has missed news.** An answer or a check is refused if the editor's page is behind on the cook's reply, or on a correction of which ingredient was meant. An approval does go through if the draft, the page and the editor's words are all up to date.
- **Drafts are private.** A draft makes no difference to what a cook is told when they read, tick, ask, withdraw or reply. They're shown only their own questions, and another cook's lists make no difference to what they read.
- **A cook's lists and questions are their own.** Nobody else can change their lists, or ask, withdraw or reply for them. A question keeps all that they wrote, and its job only changes when they say Yes to a check. No check is sent that lists an ingredient which they avoid, and a reply only changes the Have ticks that it was asked about.
- **Editing an ingredient doesn't change what was saved about it.** It keeps its name, apart from such things as capitals and spacing, while a tick, a question, a check or an answer names it, and its measure is fixed once a substitution has an amount of it. A tick, a question, a check or a new substitution is refused if its ingredient no longer has the name that the page sent.
- **The list to measure out is complete.** It has each ingredient that isn't swapped, once, and nothing else. Rounding moves an amount of up to a billion by at most 0.7 ml, 0.5 g or ⅛ piece, give or take a thousandth.

The proofs trust Stet's store and its sign-in. They say nothing of a call that panics, of how long a call takes, or of rows that an earlier release saved. They go by what the page sends, and not by what a person has read.

## What's only tested
`stet test --thorough --scripts` runs the tests, a few of which need Chromium. Whatever isn't listed above is only tested, and these matter most.

- The amounts are scaled, added up and written out correctly. Generated drafts are compared with exact fractions.
- A cook reads the amounts, notes and editor's name that were sent.
- The page shows what the server gave it, approves the draft that's on the screen, and sends each ingredient under the name that it was chosen by.
- An editor's unsent words outlast a reload, and are stopped once if the cook has replied since they were begun.
- Both people are warned when an editor's words mention something that the cook avoids.
- The editors' calls refuse a cook, and cooks learn nothing of each other's questions or checks.
- The right substitution is preferred when several would do, and an editor is shown the right suggestions.
- No two ingredients get names that read alike. The server also checks that at each change.
- Accounts, roles, the mail and the limit on waiting questions work as described.

## Limits
- No expert has reviewed the starter set, and nothing checks whether an ingredient is rightly marked as containing fish, gluten and so on, so have an editor read them. A desk keeps the marks that it loaded, so on an older one see that White bread is marked as dairy and soy.
- Avoiding an ingredient doesn't cover what's made from it, so a cook who avoids Katsuobushi can be sent Dashi powder unless they avoid all fish.
- The warning about an editor's words only knows the names that an ingredient has been listed under, so "nam pla" or a bare "fish" gives no warning of Fish sauce. An earlier name counts for good, even a slip, but the first releases didn't record them.
- Nothing notices if an editor chooses the wrong ingredient for a name that a cook typed.
- A colleague's first choice of that ingredient doesn't stop an answer in words, so a cook can be told that nothing works when a draft could have been made.
- Revising a substitution, even just its note, forgets how often it was sent, so drafts may then prefer another.
- A mail that the relay refuses is never sent, and only the log says so.
- A check's mail can still go out after the check is cancelled, if the relay had put it off.
- A disabled cook's questions stay on the desk with no mark, and an answer to one is never mailed, even if the cook is enabled again.
- An editor can take a colleague's name, and the answers that they've already sent then show it too.
- Any admin can demote or disable another.

## Finding your way
- share/ has what the server and the page both use, such as amounts and a cook's ticks.
- src/ is the server. Begin with plan.stet, search.stet, state.stet and access.stet. rules.stet has the rules for every change to the saved data, missed.stet says what stops an editor's press, and routes.stet lists the files that the page calls. readiness.stet and privacy.stet are only for the proofs.
- site/ is the page, which starts in site/src/app.stet.

The page uses Stet's look, data tables, combobox, dialogs, menus, tabs, toasts, icons and Autosave. It leaves two parts that might seem to fit. A draft isn't a tree_view, since that folds and selects, and an editor has to see every line that they approve. A check's ingredients are a MultiSelect, but a cook's lists aren't, since it's easier to tick off a shelf than to remember what to type.

## Putting it online
Stet's pages are experimental, and `stet doc KNOWN.pages` lists their known bugs. A page that's left open while you deploy may need a reload before it can save.

For a hosting service, run `stet release --verify --target x86_64-linux-gnu` and then `stet deploy docker`, which adds a Dockerfile and out/backup. Ship everything in out/, and give it these settings. `stet doc DEPLOY BACKUPS` has the rest.
- HOST=0.0.0.0 serves other machines, and PORT is 8080 by default. HOSTS lists the names that people call it by, separated by commas, such as notes.example.com or a router's nas.lan or nas.fritz.box. The server refuses any other, apart from an address or a local name such as localhost.
- STET_BEHIND_PROXY=https says that a proxy in front of it handles TLS. With no proxy, as on a local network, set it to `none`. Passwords and cookies then travel unencrypted.
- DATA is the folder that it saves in, which has to be on a disk that lasts. After the first start, set DATA_THERE=1, so that it won't start empty if that disk is missing. Back it up with `out/backup --from FOLDER --to NEW_FOLDER`, and never with cp.
- ADMIN_EMAIL and ADMIN_PASSWORD add an admin. Use an address that's yours, since its mail can reset the password. If no admin can sign in, a new address adds another.
- SMTP is the mail relay's HOST:PORT, and SMTP_LOGIN is user:password@HOST if it needs a login. MAIL_FROM is the sender's address, and SITE_URL is where a mail's links lead.
- MAX_WAITING is how many unanswered questions each cook may have, and is 10 by default.
