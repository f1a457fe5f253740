# What Can I Use Instead

The question desk of a Japanese recipe site. A cook says which ingredient they're missing and what it's there for, and ticks what they have and avoid. An editor picks or writes a substitution. The app replaces whatever the cook lacks with other saved substitutions, two levels deep, and scales the amounts to their dish. The editor reads that draft and sends it. If it has gone out of date, one press makes it again, and sends it if it comes out the same. If the cook is one ingredient short, or may have meant another job, the editor can first send them a check, which they reply to with Yes or No.

[NOTES.md](NOTES.md) has the rules, and [REVIEWS.md](REVIEWS.md) has the known bugs.

## Starting it
    ADMIN_EMAIL=you@example.com ADMIN_PASSWORD=… stet run --watch

That needs Node 22.15 or later. Open http://127.0.0.1:8081, sign in, and press "Load the starter set" for some common ingredients and substitutions. No expert has reviewed those, so have an editor read them, and what each is marked as containing. On a desk that's stocked already, see that White bread is marked as dairy and soy.

Anyone can join as a cook, with a mailed code, which `stet run` prints. On the People screen, editors invite and disable cooks, and admins give roles. Any admin can demote or disable another.

To check it, run `stet prove --thorough` and `stet test --thorough --scripts`. A few tests need Chromium.

## What's proved
**For every change to the saved data, even by code that's added later** (src/rules.stet, with suitability.stet and fidelity.stet). These are also checked at each change.
- When a draft is saved, and again when it's sent, it ends only in ingredients that the cook has. None of its ingredients is the one being replaced, or one that they avoid by name or by kind. None of its substitutions is retired.
- When a draft is saved, it's built on a substitution for the ingredient and the job that were asked about. It has just that substitution's parts, in order, with their jobs and amounts. A swap, which stands in for a missing part, is for that part's ingredient and job, and has just its own parts too.
- The only substitution that can be sent is the one in the question's saved draft. If the cook's lists have changed since that was saved, making it again from their present lists has to give just the same parts and swaps.
- Only an editor sends an answer, in their own name. A saved answer is never edited or removed.
- Only a cook changes their own lists, and asks or withdraws their own questions. A question keeps all that its cook wrote.
- A question's ingredient only changes if the cook typed a name that wasn't listed, and its job only when its own cook says Yes to a check of that very job. Either change leaves it with no draft and no open check, and neither can happen once it's answered.
- Only an editor sends a check, in their own name, and it lists no ingredient that the cook then avoids by name or by kind. A question has one open at most, and none once it's answered.
- Only a question's own cook replies, and only to its open check. That changes none of their ticks but Have, and only for ingredients that the check listed. No check or reply is edited, and none is removed unless its question is withdrawn.
- An ingredient keeps its name, apart from such things as capitals and spacing, while a cook has ticked it, a question is about it, a check lists it or a sent answer has it at any level. After any rename, it still has a record of each earlier name.
- Only editors change ingredients and substitutions, or save drafts. A substitution uses listed ingredients, each in its own measure. It can be retired, but not edited. An ingredient's measure can't change once any substitution, retired or not, replaces or uses it.

**For what a cook saves** (src/kitchen.stet and questions.stet):
- A tick is saved unless its ingredient isn't on the list under the name that came with the tick, and it changes none of their other ticks. They read back the lists that drafts are judged by.
- A new question that's accepted has the job, amount, dish and details that were sent, and the ingredient if it was chosen from the list, which no editor can then change. That ingredient still has the name that came with the question. Matching a typed name to the list, and asking again, are only tested.

**For what an editor saves** (src/ingredients.stet and library.stet):
- An edit that keeps an ingredient's name, and that doesn't clash with a colleague's, is saved unless it changes the measure of one that a substitution replaces or uses.
- A substitution that they add is only saved if each of its ingredients still has the name that came with it. That a revision is held to this too is only tested.

**For making and sending a draft** (src/drafts.stet and answers.stet, with readiness.stet):
- A draft is made exactly when the question is waiting, the editor's substitution is in use and is for what was asked, and the cook can come by each of its parts within two lookups. Those may use any saved substitution that isn't retired or turned down.
- A new draft is current: it's for the cook's latest lists, suits them, and uses nothing retired. An editor can read a current draft, given that its ingredients are on the list, which the rules above see to.
- "Approve and send" goes through exactly when the draft is current and is the one that the editor's page has, and the page doesn't say that its words were begun before a reply.
- "Make it again and send" is refused if the question is answered or the draft can't be made again. Otherwise it goes through if the editor's page and words are up to date, and makes just what "Make it again" would. That's sent if it has the old draft's parts and swaps. If not, it's only saved as the draft.
- With either button, the answer that's saved is the draft on the editor's page, down to each amount and note, with their words.
- "Make it again and send" asks for one mail if it sends an answer, and for none if it doesn't. The rest of the mail is only tested.
- An answer in words alone carries no substitution. It's refused if the editor's page is behind on the cook's lists or the draft. That it goes through otherwise is only tested.
- Only those three ways send an answer, and the server can't approve a draft by itself. Each sends nothing if the editor's page is behind on a reply or on a correction of the ingredient, or if it says that the words were begun before a reply.
- For a name that wasn't listed, an editor can choose any listed ingredient, by the name that it then has, until the answer is sent, and the same choice again changes nothing (src/bench.stet). Changing that choice is a correction. The first choice isn't one, so it stops no answer in words.

**For checks and replies** (src/checks.stet, replies.stet and search.stet, with readiness.stet):
- A check is saved, as it was written, exactly when its question is waiting and has none open, it asks only what NOTES.md allows, its ingredients still have the names that came with it, and the editor's page isn't behind on a reply or a correction. A cancellation goes through exactly when that very check is open.
- A reply goes through exactly when it's the cook's own, that very check is open, and it says Yes or No to just what's still asked, or has words if nothing is. One that's refused changes nothing.
- Yes ticks Have and No clears it, and whatever the cook avoids keeps its ticks. A reply that changes their lists puts their drafts out of date, and one that only confirms them doesn't. Yes to the job makes it the question's job, and otherwise the question and its draft stay.
- The search behind "Any one of these would do" finds each ingredient that would alone let the cook make a substitution, and no other. That it's given the right lists, and the names and order on the screen, are only tested.

**These proofs go by what the page sends, and not by what a person has read.** It's the page's job to say when an answer's words were begun, to drop words that were for another job or ingredient, and to send the name that an ingredient was chosen by. That's only tested.

**For what a cook is told** (src/privacy.stet and questions.stet):
- They're shown only their own questions. Each has the answer that was sent, with its message, ingredients and swaps, or has none if none was. That they read the right amounts, notes and editor's name is only tested.
- Drafts make no difference to any result or refusal when they read, tick, ask, withdraw, reply to a check or change their name. Making a draft changes nothing else but the desk's mark "Cook replied", which makes no difference to them either.
- Another cook's lists make no difference to anything that they read.

The last two cover the calls that privacy.stet lists. Those are all that a cook can make, apart from joining, signing in and out, and passwords. They say nothing of how long a call takes, or of the time that's in a new question's id.

**For the "measure out" list** (src/outline.stet and share/amounts.stet):
- It has each of the draft's ingredients that isn't swapped, once, under its own name, and nothing else. The steps below it have the draft's ingredients, jobs and swaps, in order.
- Rounding never changes how an amount is measured, and moves it by at most 0.7 ml, 0.5 g or ⅛ piece, with a thousandth to spare for floats. From a teaspoon, a gram or a piece upward, it moves it by at most an eighth of itself. That's for amounts up to a billion ml, grams or pieces. Scaling them, adding them up and writing them out are only tested.

All of these proofs trust Stet's store and its sign-in, and say nothing of a call that panics. They stop before a result is encoded and drawn. The rules are about changes, so they don't look again at rows that an earlier release saved.

## What's only tested
- The amounts, including those for a question whose unit no longer fits. Each step and total of drawn plans is compared with exact fractions. The text of drawn amounts is read back, and has to be within the limits in NOTES.md, which are tighter for small amounts than the proved ones. A cook's own amount has to be on each screen as it was entered.
- That cooks learn nothing of each other's questions or checks, or of each other's lists by a write, and that editors' exports refuse them. src/access.tests finds each export by itself, so it also looks for a draft's leak through one that privacy.stet doesn't list.
- That the page approves the draft that's on the editor's screen, and that a draft survives the trip there and back, even the largest.
- What becomes of an editor's unsent words. Each button is tried after a reply, a change of job and a correction, with the editor staying, reloading, going Back, following a link or closing the tab, and after drawn series of those.
- That each control sends the name that its ingredient was chosen by. All are tried against renames and new spellings, before and after the press.
- When the page offers "Make it again and send", and that the typed words stay until they're sent. Also what that press does from a page that's behind the cook's lists, such as stopping for a new warning about words. Drawn changes to the lists compare it with "Make it again", and two editors' presses are raced.
- That both sides read back each check and reply, oldest first, and the desk's tabs and marks. Drawn series of ticks, checks, replies and drafts are compared with a plain model, and a reply is raced against an answer, a cancellation and another reply.
- The warning that an editor's words mention something that the cook avoids. Drawn messages and substitutions' notes are read back from each screen that shows them. A check's note is tried with examples, and earlier names with drawn series of renames.
- Which of several substitutions is preferred, the suggestions, obstacles and other jobs that an editor is shown, and the wording of a method.
- Accounts and roles, the mail, the limit on waiting questions, and everything else on the page.

The store checks at each change that no ingredient takes a name that reads like another's. Which names read alike is only tested, and so is that other renames go through.

The warning about an editor's words only looks for each ingredient's present name and its earlier ones. **Names that it never had aren't noticed,** so "nam pla" gives no warning of Fish sauce unless it was once listed as that, and nor does the bare word "fish". Nor are names that it lost under a release that didn't yet keep them.

Nothing checks whether an ingredient is rightly marked as containing fish, gluten and so on. The proofs go by ingredients' ids, so they don't notice if an editor chooses the wrong one for a name that a cook typed.

## Finding your way
- share/ has the types that the server and the page both use, such as amounts and a cook's ticks.
- src/ is the server. Begin with plan.stet, search.stet, state.stet, rules.stet and access.stet. routes.stet lists the files that export what the page calls. readiness.stet and privacy.stet are only for the proofs.
- site/ is the page, which starts in site/src/app.stet.

The page uses Stet's look, data tables, combobox, dialogs, menus, tabs, toasts, icons and Autosave. It leaves two parts that might seem to fit. A draft isn't a tree_view, since that folds and selects, and an editor has to see every line that they approve. A check's ingredients are a MultiSelect, but a cook's lists aren't, since it's easier to tick off a shelf than to remember what to type.

## Putting it online
Stet's pages are experimental, and `stet doc KNOWN.pages` lists their known bugs.

For a hosting service, run `stet release --verify --target x86_64-linux-gnu` and then `stet deploy docker`, which adds a Dockerfile and out/backup. Ship everything in out/, and give it these settings. `stet doc DEPLOY BACKUPS` has the rest.
- HOST=0.0.0.0 serves other machines, and PORT is 8080 by default. HOSTS lists the names that people call it by, separated by commas, such as notes.example.com or a router's nas.lan or nas.fritz.box. The server refuses any other, apart from an address or a local name such as localhost.
- STET_BEHIND_PROXY=https says that a proxy in front of it handles TLS. With no proxy, as on a local network, set it to `none`. Passwords and cookies then travel unencrypted.
- DATA is the folder that it saves in, which has to be on a disk that lasts. After the first start, set DATA_THERE=1, so that it won't start empty if that disk is missing. Back it up with `out/backup --from FOLDER --to NEW_FOLDER`, and never with cp.
- ADMIN_EMAIL and ADMIN_PASSWORD add an admin. Use an address that's yours, since its mail can reset the password. If no admin can sign in, a new address adds another.
- SMTP is the mail relay's HOST:PORT, and SMTP_LOGIN is user:password@HOST if it needs a login. MAIL_FROM is the sender's address, and SITE_URL is where a mail's links lead.
- MAX_WAITING is how many unanswered questions each cook may have, and is 10 by default.
