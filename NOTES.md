# Notes

## Rules that always hold
Who may see and do what:
- A visitor can only join, sign in or reset a password. Whoever joins is a cook.
- A cook sees the ingredients, their own lists, their own questions with their checks and replies, and the answers that were sent to them. They never see a draft, or anything of another cook's, not even an answer.
- Only a cook changes their own lists, asks or withdraws their own questions, and replies to their checks. Not even an admin can do that for them.
- Editors see every question, check, reply, draft and answer, and the lists of each cook who has asked. Only they change the ingredients and the saved substitutions, make drafts, send and cancel checks, and send answers.
- An admin is an editor who also gives out roles.

Drafts and answers:
- A draft ends only in ingredients that the cook has.
- A draft never uses an ingredient that the cook avoids, or the one being replaced, at any level. It doesn't even pass through one on its way to something else.
- A draft goes at most two levels deep, which means two lookups below the editor's substitution.
- A draft is built on a substitution for the ingredient and the job that were asked about. It has all the parts of that and of each swap, and nothing else.
- A draft is made whenever the saved substitutions allow it, and one that's still current is sent when it's approved.
- The "measure out" list has each ingredient that isn't swapped, once, and nothing else.
- A substitution reaches a cook only when an editor approves that very draft, and it goes out in that editor's name.
- Once a cook changes their lists, no draft from before the change can be sent, even if they change them back. It has to be made again, from their lists as they are at that moment.
- A cook who reads words that mention something that they avoid is warned there.
- No rename takes such a warning away. Nor does it change which food a tick, a question, a check or an answer names, or which food someone has chosen and not yet sent.
- No saved amount ever changes its meaning.
- After an editor corrects a question's ingredient, nothing that was made for the wrong one can be sent, even if they change it back.
- A question keeps all that its cook wrote, even the job that they first gave.
- A question gets one answer, which is never changed or taken back, and its cook gets one mail about it, however many editors press and however often.

Checks and replies:
- No check is sent that asks a cook for something that they avoid.
- A check goes out in its editor's name, and shows the cook nothing of any draft.
- A question has one open check at most, and none once it's answered or its ingredient has changed.
- Every check and reply stays on its question, unedited, unless the question is withdrawn.
- Only an open check takes a reply, and that's saved whole or not at all.
- A reply changes only that cook's Have ticks, and only for the ingredients that its check asked about.
- A question's job changes only when its own cook says Yes to that very job, and nothing made for the old job can then be sent.
- No answer of either kind that was begun before a reply goes out at the first press, wherever the editor has been. Nor does leaving or reloading get an answer or a check past a reply, a change of job or a correction.

## Other rules

### A cook's lists
- Nothing is taken for granted in a kitchen, not even water. A cook can tick both Have and Avoid, and avoiding wins.
- A cook can avoid a whole kind of food, such as fish. That covers every ingredient that editors mark as containing it, now or later. Wherever they tick their lists, the page says that only a kind covers what's made from a food.
- Traces from brewing don't count as alcohol, so the starter set's soy sauce isn't marked as containing it. The offer of that set says that no expert has checked it, and that the editor should read its marks.

### Ingredients and their names
- An ingredient is never removed, and no two share a name. Names are the same if they differ only in case, extra spaces, width (ダシ and ﾀﾞｼ) or characters that aren't drawn. Accents and scripts count, so it's up to editors to see that だし is dashi.
- An ingredient's description, shelf, kinds and spelling can always change. How it's measured can change until a saved substitution, retired or not, replaces or uses it.
- It can be renamed unless a cook has ticked Have or Avoid for it, a question is about it, any check lists it, or a sent answer uses it at any level. Avoiding its kind doesn't count, and nor does a mention in anyone's words. A refusal says why without naming the cook. After a rename:
  - Whatever was chosen by the old name is refused, and says that it was renamed, while the rest of its form stays. That goes for a tick, a question, a check, an editor's choice for an unlisted name and a substitution. Each of "I have all the basics" is a tick of its own.
  - Words that hold the old name still mention it. If another ingredient takes that name, they mention both.

### Amounts
- A teaspoon is 5 ml and a tablespoon is 15 ml. The smallest spoon is ⅛ tsp. There are no cups, since a Japanese cup and an American one differ.
- An amount's unit has to fit how its ingredient is measured. A form refuses one that doesn't, with the reason, and never changes what was entered. A saved question's unit may stop fitting, when an editor says which ingredient it is or changes the measure. Its answer is then for the substitution's own amount, and says so.
- A cook's own number and unit are shown as they were entered, wherever the question is, and in the heading of a draft or an answer for that amount at 1×.
- Any other amount is only rounded when it's shown. A volume is then off by at most 0.7 ml, or 1/16 tsp below a teaspoon. A weight is off by at most 0.5 g, or 0.06 g below 10 g. A count is off by at most ⅛ piece, or 1/16 below one piece. From a teaspoon, a gram or a piece upward, none is off by more than an eighth of itself. What would round to nothing is "a tiny bit".

### Questions
- A question counts toward MAX_WAITING, and can be withdrawn, until it's answered, even while it has an open check.
- A question whose job is "something else" has to say what that is. It's one job, so any substitution for "something else" is offered for it.
- A cook can ask about an ingredient that isn't listed, and an editor then says which it is. The cook's own name for it is kept, and shown to both. Any editor can choose again until the answer is sent. A different choice is a *correction*, which discards the draft.
- An ingredient that the cook picked, or that matched the name that they typed, can't be corrected. Nor can one that was chosen before the app kept the cook's own word, since that looks the same.
- "Ask again" makes a copy of a question, with any ingredient that an editor chose for it and the job that was agreed. It has no checks, and doesn't recall an earlier job.

### Substitutions and answers
- A substitution uses only listed ingredients. One that an editor writes for one question is saved at once, and is then offered for others.
- A saved substitution can't be edited. It's retired, or replaced by a revision, and a draft that uses a retired one can't be sent.
- Each part of a substitution has its own job, and a missing part is only replaced by a substitution for that job. Where several would do, the app takes the one that needs the fewest further swaps, then the one that's been sent most often, then the oldest.
- Each step of a method says what replaces its ingredient, by that substitution's own parts, in order.
- An answer in words alone is refused if the cook's lists or the question's draft have changed since the editor saw them.
- Wherever a draft offers "Make it again", and nowhere else, it offers "Make it again and send". That makes it afresh, from the same substitution and with the same swaps turned down.
  - If it comes out with just the same lines and swaps, it's sent as any answer is. Otherwise it replaces the old draft, and waits for "Approve and send". The editor is told so on the draft, until it's sent or goes out of date again.
  - The press is refused, with the reason, if the draft can't be made, the question has been answered or withdrawn, or a colleague has made a different draft. The draft then stays.

### Warnings
- Wherever a cook reads an answer, they're warned if it has them measure out something that they now avoid or no longer have.
- Words mention an ingredient if they hold its name, compared as names are, even inside a longer word. That's looked for in a message, in the reason of an answer in words alone, in a check's note, and in the note of each substitution that's used, at any level.
- If those words mention anything that the cook avoids, by name or by kind, one warning gives each such ingredient's present name, once, and each such note is flagged. The cook's warning goes by their lists as they are now.
- The editor sees that warning before sending, and can still send. It's beside "Make it again and send" while that's offered. That press is refused if the words mention something that the cook has come to avoid since the editor's page last heard.

### Checking with the cook
- Under each saved substitution that doesn't work, an editor sees every ingredient that would alone let a draft be made from it if the cook had it, alphabetically. They also see the ingredient's other jobs that have unretired substitutions, and whether a draft could be made for each.
- A check has at least one of these: up to five different listed ingredients, one job, and a note of up to 1,000 characters. No ingredient may be the one being replaced, or one that the cook has or avoids. The job can't be the present one, or "something else". Anything else is refused, with the reason. The cook is mailed a link to it.
- A reply says Yes or No to every ingredient and to the job, and to nothing else. It may have up to 1,000 characters, which are required if there's nothing to say Yes or No to. Spaces alone count as no words, here and in a note.
- Yes ticks Have, and No clears it. Older drafts are only stopped if that changes the lists. Yes to the job makes it the question's job, and discards the draft.
- An ingredient that the cook has come to avoid is marked so and isn't asked, and its ticks stay. A reply from a page that still asks it is refused.
- A question with an open check is in the desk's tab "With the cook", and the cook's list says "Needs your reply". After the reply it's back in its old place in Waiting, marked "Cook replied" until an editor next makes a draft or sends a check.
- Any editor can cancel an open check. An answer closes it too, and so does a correction, or the first choice for an unlisted name. It then says that it needs no reply. A reply or a cancellation that's meant for it is refused, even if a newer check is open.

### An editor's unsent words
- An answer's words are kept on the editor's device until they're sent or discarded, or the editor signs out. They outlast a reload, a refusal and a draft that comes out differently. If their form has gone, as after a colleague's answer, they're quoted at the top of the question's page.
- An answer or a check from a page that's behind on a correction or a reply is refused. A correction, or a Yes to the job, also clears the words that were being typed, and quotes them on the page.
- After any other reply an answer's words are kept, and the next press that would send them is stopped once, even if they've been rewritten. An editor who had typed nothing is stopped once if their page was open, and may also be if they go Back to the question within a few minutes of leaving it.
