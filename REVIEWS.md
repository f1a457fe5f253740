# Reviews

## 2027-01-08, of d76c26d

### What was tried
- **The built server.** 2,500 random questions, with changing lists, were compared with a separate model of the search and the amounts. On the 771 that had a draft, two editors pressed "Make it again and send" at once. Each of the 574 answers was right and had one mail. Also tried: a visitor, another cook, a repeated call, a kill and restart, data from an earlier release (2808d3d), and a mail relay that defers or refuses.
- **Size.** The desk's list with 17,000 answers, and a question's page with 2,000 substitutions of up to eight parts, each got their data in under 0.1 s.
- **The page, in scenes.** Reloading, leaving and coming back with typed words, a lost reply, a colleague acting meanwhile, odd numbers, names that differ by a mark, an eight-part substitution with a row removed, and a phone's width.

No draft was wrong, and nothing reached the wrong person. Both bugs are about words that an editor has typed. Each example begins with the starter set.

### Bugs, worst first
**1. An answer that was begun before a reply goes out at the first press, if the editor left the page in between.**
- Input: Ann has White wine, Water and Sugar, and asks about 3 tbsp Mirin for sweetness. Eri makes a draft, sends a check for Honey, types "Pity you have no honey." in "A word to Ann", and clicks Desk. Ann replies Yes. Eri opens the question from the desk, or by Back, and presses "Make it again and send".
- Right answer: that press is stopped once, as it is if Eri stays on the page. NOTES.md says "An answer of either kind that was begun before a reply is refused", and "their words are kept, and their next press is stopped once".
- What it did: it put the words back and sent them, so Ann's answer says "Pity you have no honey." That can't be taken back. The field is well below the button, and starts off the screen at 1280 × 800. After Back, there's no notice that it has been filled.
- The other two buttons do the same. "Approve and send" went through at once after a No. And Ann asked about Wasabi for heat, Eri checked for Horseradish and typed "Nothing you have will do." under "Nothing will work?", and Ann said Yes. After a reload, Back or a link, one press of "Send without a substitution" sent that.

**2. After a draft comes out differently, the editor's unsent words are lost on leaving the page, with no notice.**
- Input: Ann has the same lists, question and draft, and ticks Sake. Eri types "Simmer it well." and presses "Make it again and send". The draft comes out differently, and isn't sent. Eri reloads, or clicks Substitutions and then Back.
- Right answer: the words are in the field, as they are after the same steps with "Make it again". NOTES.md says that "their words stay".
- What it did: the field was empty, and no notice quoted them. "Approve and send" then sent the answer with no message.

### For the owner to decide
Each of these was seen, and README.md or NOTES.md allows it.
1. **Other names for a food give no warning.** Ann avoids all fish. "Some nam pla, anchovies or fish-sauce is nice, or any fish." was sent to her, and neither she nor Eri was warned.
2. **A rename can take the warning off a sent answer.** Ann avoids all fish, and her answer's "Add fish sauce." had a warning. Eri renamed Fish sauce to "Fish sauce (nam pla)", and the warning went, though the words stayed.
3. **Avoiding an ingredient doesn't cover what's made from it.** Ann avoids Katsuobushi, has Dashi powder and Water, and was sent those for Dashi with no warning. Only the screen where she ticks says so.
4. **A colleague's first choice of ingredient doesn't stop an answer in words.** Ann has Cornstarch, and asks about "Potato flour" for thickening. Ken said that it's Katakuriko just before Eri's "We don't know it." arrived. Ann got "No substitute this time" under "Instead of Katakuriko", though a draft could have been made.
5. **A mail that the relay refuses is never sent, and only the log says so.** After one "552 mailbox full", the server gave up on an answer's mail. A mail that was deferred with 451 arrived five minutes later.
6. **One press doesn't send a draft that comes out differently,** though the ticket asks that it does. That's the open question in NOTES.md. It held back 103 of the 677 drafts that could be made again above, and keeps the brief's rule that an editor checks each one.
