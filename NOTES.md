# Notes

## Rules that always hold
Who may see and do what:
- A visitor can only join, sign in or reset a password. Whoever joins is a cook.
- A cook sees the ingredients, their own lists, their own questions, and the answers that were sent to them. They never see a draft, or anything of another cook's, not even an answer.
- Only a cook changes their own lists, and asks or withdraws their own questions. Not even an admin can do that for them.
- Editors see every question, draft and answer, and the lists of each cook who has asked. Only they change the ingredients and the saved substitutions, make drafts and send answers.
- An admin is an editor who also gives out roles.

Drafts and answers:
- A draft ends only in ingredients that the cook has.
- A draft never uses an ingredient that the cook avoids, or the one being replaced, at any level. It doesn't even pass through one on its way to something else.
- A draft goes at most two levels deep, which means two lookups below the editor's substitution.
- A draft is built on a substitution for the ingredient and the job that were asked about. It has all the parts of that and of each swap, and nothing else.
- A draft is made whenever the saved substitutions allow it, and one that's still current is sent when it's approved.
- The "measure out" list has each ingredient that isn't swapped, once, and nothing else.
- A substitution reaches a cook only when an editor approves that very draft, and it goes out in that editor's name.
- Once a cook changes their lists, no draft from before the change can be sent, even if they change them back.
- A cook who reads words that mention something that they avoid is warned there.
- No rename changes which food a cook's tick, question or answer names.
- After an editor corrects a question's ingredient, nothing that was made for the wrong one can be sent, even if they change it back.
- A question keeps all that its cook wrote.
- A question gets one answer, which is never changed or taken back.

## Other rules
- Avoiding wins over having. A cook can tick both, and the ingredient isn't used.
- A cook can avoid a whole kind of food, such as fish. That covers every ingredient that editors mark as containing it, now or later.
- Avoiding one ingredient doesn't cover what's made from it, so avoiding katsuobushi doesn't rule out dashi. Wherever a cook ticks their lists, the page says so and points them to the kinds.
- Traces from brewing don't count as alcohol, so the starter set's soy sauce isn't marked as containing it.
- The offer of the starter set says that no expert has checked it, and that the editor should read what each ingredient is marked as containing. A desk that has loaded the set keeps its own marks, whatever a later release's set has.
- Nothing is taken for granted in a kitchen, not even water.
- Each part of a substitution has its own job, and a missing part is only replaced by a substitution for that job.
- Where several saved substitutions would do, the app takes the one that needs the fewest further swaps, then the one that's been sent most often, then the oldest.
- A saved substitution can't be edited. It's retired, or replaced by a revision, and a draft that uses a retired one can't be sent.
- A substitution uses only listed ingredients, each in the way that it's measured.
- A form never changes an amount that has been entered. If its unit doesn't fit the ingredient, it's refused, with the reason.
- A teaspoon is 5 ml and a tablespoon is 15 ml. The smallest spoon is ⅛ tsp. There are no cups, since a Japanese cup and an American one differ.
- A cook's own number and unit are shown as they were entered, wherever the question is, and in the heading of a draft or an answer for that amount at 1×.
- Any other amount is only rounded when it's shown. A volume is then off by at most 0.7 ml, or 1/16 tsp below a teaspoon. A weight is off by at most 0.5 g, or 0.06 g below 10 g. A count is off by at most ⅛ piece, or 1/16 below one piece. From a teaspoon, a gram or a piece upward, none is off by more than an eighth of itself. What would round to nothing is "a tiny bit".
- A cook can have ten questions waiting (the setting MAX_WAITING), and can withdraw one until it's answered. Editors can't remove a question.
- "Ask again" makes a copy of a question, with any ingredient that an editor chose for it.
- A question whose job is "something else" has to say what that is. It's one job, so any substitution for "something else" is offered for it.
- If nothing works, an editor can answer in words alone. That too is refused if the cook's lists or the question's draft have changed since the editor saw them.
- Wherever a cook reads an answer, they're warned if it has them measure out something that they now avoid or no longer have.
- Words mention an ingredient if they hold its listed name, compared as names are, even inside a longer word. That's checked in a message, in the reason of an answer in words alone, and in the note of each substitution that's used, at any level.
- If those words mention anything that the cook avoids, by name or by kind, one warning names each such ingredient once, and each such note is flagged. The editor sees it before sending, and can still send. The cook's goes by their lists as they are now.
- A substitution that an editor writes for one question is saved at once, and is then offered for others.
- A cook can ask about an ingredient that isn't listed, and an editor then says which it is. The cook's own name for it is kept, and shown to both. If the cook's unit doesn't fit it, the answer is for the substitution's own amount, and says so.
- Any editor can choose again until the answer is sent, and the latest choice stands. A different choice discards the draft, and an answer that was begun before it is refused. Words that were being typed are cleared, and quoted in a notice. The same choice changes nothing.
- An ingredient that the cook picked, or that matched the name that they typed, can't be changed. Nor can one that was chosen before the app kept the cook's own word, since that looks the same.
- An ingredient is never removed, no two share a name, and how it's measured can't change.
- An ingredient can't be renamed while a cook has ticked Have or Avoid for it, a question is about it, or a sent answer uses it at any level. The form then saves nothing, and says why without naming the cook. Avoiding its kind doesn't count as a tick. Its description, shelf and kinds can always change, and so can its spelling, if that's still the same name.
- Names are the same if they differ only in case, extra spaces, width (ダシ and ﾀﾞｼ) or characters that aren't drawn. Accents and scripts count, so it's up to editors to see that だし is dashi.
- A cook is mailed a link when their answer is sent.
