# Reviews

## 2027-01-08, of d76c26d

### What was tried
- **The built server.** 2,500 random questions, with changing lists, were compared with a separate model of the search and the amounts. On the 771 that had a draft, two editors pressed "Make it again and send" at once. Each of the 574 answers was right and had one mail. Also tried: a visitor, another cook, a repeated call, a kill and restart, data from an earlier release (2808d3d), and a mail relay that defers or refuses.
- **Size.** The desk's list with 17,000 answers, and a question's page with 2,000 substitutions of up to eight parts, each got their data in under 0.1 s.
- **The page, in scenes.** Reloading, leaving and coming back with typed words, a lost reply, a colleague acting meanwhile, odd numbers, names that differ by a mark, an eight-part substitution with a row removed, and a phone's width.

No draft was wrong, and nothing reached the wrong person. Both bugs are about words that an editor has typed. Each example begins with the starter set.

### Bugs, worst first
**1. An answer that was begun before a reply goes out at the first press, if the editor left the page in between.**
- Input: Ann has White wine, Water and Sugar, and asks about 3 tbsp Mirin for sweetness. Eri makes a draft, sends a check for Honey, types "Pity you have no honey." in "A word to Ann", and clicks Desk. Ann replies Yes. Eri opens the question from the desk, or by Back, and presses "Make it again and send".
- Right answer: that press is stopped once, as it is if Eri stays on the page. NOTES.md says "An answer of either kind that was begun before a reply is refused", and "their words are kept, and their next press is stopped once".
- What it did: it put the words back and sent them, so Ann's answer says "Pity you have no honey." That can't be taken back. The field is well below the button, and starts off the screen at 1280 × 800. After Back, there's no notice that it has been filled.
- The other two buttons do the same. "Approve and send" went through at once after a No. And Ann asked about Wasabi for heat, Eri checked for Horseradish and typed "Nothing you have will do." under "Nothing will work?", and Ann said Yes. After a reload, Back or a link, one press of "Send without a substitution" sent that.

**2. After a draft comes out differently, the editor's unsent words are lost on leaving the page, with no notice.**
- Input: Ann has the same lists, question and draft, and ticks Sake. Eri types "Simmer it well." and presses "Make it again and send". The draft comes out differently, and isn't sent. Eri reloads, or clicks Substitutions and then Back.
- Right answer: the words are in the field, as they are after the same steps with "Make it again". NOTES.md says that "their words stay".
- What it did: the field was empty, and no notice quoted them. "Approve and send" then sent the answer with no message.

### For the owner to decide
Each of these was seen, and README.md or NOTES.md allows it.
1. **Other names for a food give no warning.** Ann avoids all fish. "Some nam pla, anchovies or fish-sauce is nice, or any fish." was sent to her, and neither she nor Eri was warned.
2. **A rename can take the warning off a sent answer.** Ann avoids all fish, and her answer's "Add fish sauce." had a warning. Eri renamed Fish sauce to "Fish sauce (nam pla)", and the warning went, though the words stayed.
3. **Avoiding an ingredient doesn't cover what's made from it.** Ann avoids Katsuobushi, has Dashi powder and Water, and was sent those for Dashi with no warning. Only the screen where she ticks says so.
4. **A colleague's first choice of ingredient doesn't stop an answer in words.** Ann has Cornstarch, and asks about "Potato flour" for thickening. Ken said that it's Katakuriko just before Eri's "We don't know it." arrived. Ann got "No substitute this time" under "Instead of Katakuriko", though a draft could have been made.
5. **A mail that the relay refuses is never sent, and only the log says so.** After one "552 mailbox full", the server gave up on an answer's mail. A mail that was deferred with 451 arrived five minutes later.
6. **One press doesn't send a draft that comes out differently,** though the ticket asks that it does. That's the open question in NOTES.md. It held back 103 of the 677 drafts that could be made again above, and keeps the brief's rule that an editor checks each one.

## 2027-01-08, of a4638ad

### What was tried
This looked where the review above didn't, mostly with the built server and a real Chromium. The code is the same, so that review's two bugs are still open.
- **Cooks' forms.** Amounts in English, German, French, Spanish and Arabic browsers, half-typed names in the picker, ticks made offline or on another device, Back in the middle of a reply, and a second cook on the same browser.
- **Editors' forms.** Two editors marking one ingredient, the list changing under an open form, double clicks, words typed for another question or a wrong ingredient, a question that's withdrawn or answered meanwhile, and odd pages of the desk.
- **Accounts.** Joining with an invited address, an editor acting on an admin, a demotion while a page is open, and two admins demoting each other at once, 150 times.
- **Mail.** Addresses with accents or quotes, one cook's deferred mail ahead of another's, and a kill with mail waiting.
- **Size.** With 1,000 more ingredients and 3,000 substitutions, the kitchen and the editors' tables were each drawn in 0.6 s or less, as was a cook's list of 500 answers. With 120 substitutions for each of eight ingredients that stand in for each other, a question's data took 0.5 s.

Backups weren't tried, since this copy of Stet lacks the tool that `stet deploy docker` needs.

No draft was wrong, and nothing reached the wrong person. There's one new bug, which needs a rename at an unlucky moment. Each example begins with the starter set.

### Bug
**A rename changes the food that someone has chosen and not yet sent, with no warning.**
- Input: on Ask, Ann types "Ku", picks Kuzu from the list, and chooses Thickening. Ken renames Kuzu to Arrowroot, which is allowed, since nothing saved has it. Twenty seconds later Ann's field still says Kuzu, and she presses "Send to the editors".
- Right answer: the question isn't saved as one about a food that she never chose. NOTES.md says "No rename changes which food a cook's tick, question, check or answer names." If she types the whole name and doesn't pick it, the form does refuse.
- What it did: it saved "Instead of Arrowroot", and kept no trace of her word. An editor can't correct that ("The cook chose this question's ingredient"), and Ken can't undo the rename ("A question is about this").
- A check does the same. Eri picked Tahini under "Do you have…?", and Ken renamed it to Almond butter. Eri's form still said Tahini when she sent it, and Ann was asked "Do you have Almond butter?"
- So does a tick that's delayed. Ann ticked Have for Tahini while her connection was down for a few seconds, and Ken made that rename. Her kitchen then had Almond butter ticked, with no notice.

### For the owner to decide
Each of these was seen, and README.md or NOTES.md allows it or doesn't say.
1. **One tick makes a wrong measure permanent.** Eri added Tofu and left the form at "By spoon or ml", with no hint that this can't be changed. Once Ann had ticked it, it couldn't be renamed out of the way either. A question about 300 g of it is refused, even by "It isn't on the list". So is one about 30 g of the starter set's White miso.
2. **Revising a note forgets how often the substitution was sent.** Wine and water for Sake had been sent twice, and was preferred. After one character was added to its note, its count was 0, and the same cook's draft used Dry sherry.
3. **A disabled cook's questions stay on the desk, unmarked.** Eri answered one with no hint that Ann couldn't sign in. No mail went, and none followed when Ann was enabled again.
4. **An editor can take a colleague's name, even on answers that were sent.** Eri changed her name to Al, which an admin had, and her earlier answer was then credited to Al.
5. **A cancelled check can still be mailed.** The relay deferred the mail, and Eri cancelled the check. Ann was later sent "An editor needs your reply".
