# What Can I Use Instead

The question desk of a Japanese recipe site. A cook says which ingredient they're missing and what it's there for, and ticks what they have and avoid. An editor picks or writes a substitution. The app replaces whatever the cook lacks with other saved substitutions, two levels deep, and scales the amounts to their dish. The editor checks that draft and sends it.

[NOTES.md](NOTES.md) has the rules, and the open questions about the brief.

## Starting it
    ADMIN_EMAIL=you@example.com ADMIN_PASSWORD=… stet run --watch

That needs Node 22.15 or later. Open http://127.0.0.1:8081, sign in, and press "Load the starter set" for some common ingredients and substitutions. No expert has reviewed those, so have an editor read them, and what each is marked as containing.

Anyone can join as a cook, with a mailed code, which `stet run` prints. On the People screen, editors invite and disable cooks, and admins give roles. Any admin can demote or disable another.

To check it, run `stet prove --thorough` and `stet test --thorough --scripts`.

## What's proved
For every mutation, including any that's added later (src/rules.stet and src/suitability.stet):
- When a draft is saved, and again when it's sent, it ends only in ingredients that the cook has. None of its ingredients is the one being replaced, or one that they avoid by name or by kind.
- The only substitution that can be sent is the question's saved draft, and only if the cook's lists haven't changed since that was saved.
- Only an editor sends an answer, in their own name. A saved answer is never edited or removed.
- Only a cook changes their own lists, and asks or withdraws their own questions.
- Only editors change ingredients and substitutions, or save drafts. A saved substitution can be retired, but not edited.

For the search (src/search.stet): it goes at most two levels deep, and finds a plan exactly when the substitutions that it's given allow one, with each missing part replaced for its own job.

## What's only tested
- That cooks learn nothing of drafts, or of each other's lists and questions. The compiler checks that only src/access.stet and the rules can open a draft or a cook's lists, but not what's done with them afterward.
- That the draft which is sent is the one that the editor had on their screen, and uses no retired substitution.
- That a plan's lines are the right parts of the right substitutions, which of several is preferred, and all the amounts.
- The mail, the limit on waiting questions, and everything on the page.

Nothing checks the words in an editor's notes and messages, or whether an ingredient is rightly marked as containing fish, gluten and so on.

## Finding your way
- share/ has the types that the server and the page both use, such as amounts and a cook's ticks.
- src/ is the server. Begin with plan.stet, search.stet, state.stet, rules.stet and access.stet. routes.stet lists the files that export what the page calls.
- site/ is the page, which starts in site/src/app.stet.

The page uses Stet's look, data tables, combobox, dialogs, menus, tabs, toasts and icons. It leaves two parts that might seem to fit. A draft isn't a tree_view, since that folds and selects, and an editor has to see every line that they approve. A cook's lists aren't a MultiSelect, since it's easier to tick off a shelf than to remember what to type.

## Putting it online
Stet's pages are experimental, and `stet doc KNOWN.pages` lists their known bugs.

For a hosting service, run `stet release --verify --target x86_64-linux-gnu` and then `stet deploy docker`, which adds a Dockerfile and out/backup. Ship everything in out/, and give it these settings. `stet doc DEPLOY BACKUPS` has the rest.
- HOST=0.0.0.0 serves other machines, and PORT is 8080 by default. HOSTS lists the names that people call it by, separated by commas, such as notes.example.com or a router's nas.lan or nas.fritz.box. The server refuses any other, apart from an address or a local name such as localhost.
- STET_BEHIND_PROXY=https says that a proxy in front of it handles TLS. With no proxy, as on a local network, set it to `none`. Passwords and cookies then travel unencrypted.
- DATA is the folder that it saves in, which has to be on a disk that lasts. After the first start, set DATA_THERE=1, so that it won't start empty if that disk is missing. Back it up with `out/backup --from FOLDER --to NEW_FOLDER`, and never with cp.
- ADMIN_EMAIL and ADMIN_PASSWORD add an admin. Use an address that's yours, since its mail can reset the password. If no admin can sign in, a new address adds another.
- SMTP is the mail relay's HOST:PORT, and SMTP_LOGIN is user:password@HOST if it needs a login. MAIL_FROM is the sender's address, and SITE_URL is where a mail's links lead.
- MAX_WAITING is how many unanswered questions each cook may have, and is 10 by default.
