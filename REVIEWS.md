# Reviews

Findings that have since been fixed or settled are left out.

## 2027-01-08, of d76c26d

### What was tried
- **The built server.** 2,500 random questions, with changing lists, were compared with a separate model of the search and the amounts. On the 771 that had a draft, two editors pressed "Make it again and send" at once. Each of the 574 answers was right and had one mail. Also tried: a visitor, another cook, a repeated call, a kill and restart, data from an earlier release (2808d3d), and a mail relay that defers or refuses.
- **Size.** The desk's list with 17,000 answers, and a question's page with 2,000 substitutions of up to eight parts, each got their data in under 0.1 s.
- **The page, in scenes.** Reloading, leaving and coming back with typed words, a lost reply, a colleague acting meanwhile, odd numbers, names that differ by a mark, an eight-part substitution with a row removed, and a phone's width.

No draft was wrong, and nothing reached the wrong person. Each example begins with the starter set.

### For the owner to decide
Each of these was seen, and README.md or NOTES.md allows it.
1. **Other names for a food give no warning.** Ann avoids all fish. "Some nam pla, anchovies or fish-sauce is nice, or any fish." was sent to her, and neither she nor Eri was warned.
2. **Avoiding an ingredient doesn't cover what's made from it.** Ann avoids Katsuobushi, has Dashi powder and Water, and was sent those for Dashi with no warning. Only the screen where she ticks says so.
3. **A colleague's first choice of ingredient doesn't stop an answer in words.** Ann has Cornstarch, and asks about "Potato flour" for thickening. Ken said that it's Katakuriko just before Eri's "We don't know it." arrived. Ann got "No substitute this time" under "Instead of Katakuriko", though a draft could have been made.
4. **A mail that the relay refuses is never sent, and only the log says so.** After one "552 mailbox full", the server gave up on an answer's mail. A mail that was deferred with 451 arrived five minutes later.

## 2027-01-08, of a4638ad

### What was tried
This looked where the review above didn't, mostly with the built server and a real Chromium.
- **Cooks' forms.** Amounts in English, German, French, Spanish and Arabic browsers, half-typed names in the picker, ticks made offline or on another device, Back in the middle of a reply, and a second cook on the same browser.
- **Editors' forms.** Two editors marking one ingredient, the list changing under an open form, double clicks, words typed for another question or a wrong ingredient, a question that's withdrawn or answered meanwhile, and odd pages of the desk.
- **Accounts.** Joining with an invited address, an editor acting on an admin, a demotion while a page is open, and two admins demoting each other at once, 150 times.
- **Mail.** Addresses with accents or quotes, one cook's deferred mail ahead of another's, and a kill with mail waiting.
- **Size.** With 1,000 more ingredients and 3,000 substitutions, the kitchen and the editors' tables were each drawn in 0.6 s or less, as was a cook's list of 500 answers. With 120 substitutions for each of eight ingredients that stand in for each other, a question's data took 0.5 s.

Backups weren't tried, since this copy of Stet lacks the tool that `stet deploy docker` needs.

No draft was wrong, and nothing reached the wrong person. Each example begins with the starter set.

### For the owner to decide
Each of these was seen, and README.md or NOTES.md allows it or doesn't say.
1. **Revising a note forgets how often the substitution was sent.** Wine and water for Sake had been sent twice, and was preferred. After one character was added to its note, its count was 0, and the same cook's draft used Dry sherry.
2. **A disabled cook's questions stay on the desk, unmarked.** Eri answered one with no hint that Ann couldn't sign in. No mail went, and none followed when Ann was enabled again.
3. **An editor can take a colleague's name, even on answers that were sent.** Eri changed her name to Al, which an admin had, and her earlier answer was then credited to Al.
4. **A cancelled check can still be mailed.** The relay deferred the mail, and Eri cancelled the check. Ann was later sent "An editor needs your reply".
