# Reviews

## 2027-01-08, at 24ec3a2

Tried on the built page, in Chromium:

- 250 random homes, with ages and nights at each rule's edge, against a separate model of the members, totals, number of proofs and estimate. In 93 of them a bill was split through the form. All agreed.
- Raising a split bill, splitting it twice, and adding, removing or correcting the age of an adult afterward.
- Undo, double clicks, two tabs, Start over, damaged drafts, and odd amounts and names.
- Printing with long names and with an Undo notice showing, the cost form at 320 pixels, and a home of 60.

Below, "the housemates" are those of the ticket on splitting. Ann, 30, Bo, 31, and Cy, 40, buy food together. Ann earns $1,600 a month at a job, Cy $900, and Bo nothing. "The rent" is $1,500 a month, split from Ann's form, which gives an estimate of $380.

### Bugs

All three are small.

1. **Raising a split bill can lower the estimate.**
   - Input: the housemates, with the rent. From Bo's form, split utilities of $149.96 every three months. The estimate is $395. Edit the bill to $149.97.
   - Right: at least $395. README.md says that raising a cost never lowers the estimate, which the ticket on costs gave as a rule that must hold.
   - Seen: the costs fall from $1,549.99 to $1,549.98, and the estimate to $394. Or, with Cy "On their own" and no other cost, raise a rent that's split from Ann's form from $560.75 to $560.76 every two weeks: $277 becomes $276.
   - Each share is as the ticket on splitting asks, so the owner may have to choose between the two rules.
2. **Undo changes the order of a person's incomes.**
   - Input: the housemates. After Ann's job, add her pension of $100 a month and child support of $50 a week. Remove the job, and press Undo.
   - Right: job, pension, child support, as before. README.md and the ticket say that one person's incomes stay in the order they were entered.
   - Seen: the application's income table and its proofs have pension, child support, job.
3. **A doubled space lets the same name be listed twice.**
   - Input: add `Ann Lee`, 30, and then `Ann  Lee`, 30, with two spaces. Make her a housemate who buys food with you, and give neither an income.
   - Right: "Ann Lee is already listed", as for `ann lee`. README.md says that two people can't have the same full name.
   - Seen: she's added without a word. The sheet has two rows that read "Ann Lee", one with "Ann Lee buys food with Ann Lee", and the estimate is $520, for a household of two. A no-break space gets past the check too.

### For the owner to decide

These are as README.md describes them, or it's silent, but each could hurt a user.

1. **Should the step say when an adult has been added since a bill was split?** Give the housemates the rent, and then add Di, 50, a housemate on her own. The sheet still claims all $1,500.00 and the estimate stays $380, with no note, though a removal gets one. If Di is entered before the split, it's $1,125.00 and $267, so the order of entry shows. Raising the old bill to $1,600 takes her in, and drops the estimate from $380 to $290. Only the form's list of shares shows why.
2. **Should a second split of the same bill get a warning?** Give the housemates the rent, and split it again from Bo's form. The sheet has six rows of "a share of $1,500.00" and claims $3,000.00, and the estimate is $410.
3. **Should the office always get the whole bill?** This is README.md's open question. With Di sharing, the rows read just "$375.00 once a month", against a lease for $1,500. The whole bill is also left off once a sharer is removed, or is corrected to under 18 and is still a member.
4. **Should Undo replace a later save?** Open the rent's form in one tab, and remove the rent in another. Save $900 in the first, and press Undo in the second. The rent is $1,500 again, and the $900 is gone without a word.
5. **May the monthly total differ from the whole bill's?** Utilities of $1,000 a year, split among the housemates, come to $83.34 a month. Unsplit, that's $83.33.

One more was settled by an earlier ticket, and is here only for its effect. Ann, 50, lists her grandchild Kit, 5, and ticks as Kit's parent Cy, a housemate on their own. She then adds Kit's mother Di, who buys food with her. No question opens, and Kit is left off the application.

## 2027-01-08, at d6f9f77

A second look at the same code, mostly at the steps before Costs and at how the page behaves in a browser. Tried on the built page, in Chromium:

- 361 random homes, built through the controls of People, Nights, Family and Meals, with answers changed, ages corrected and people removed. Each chosen answer took, each screen that was reloaded came back the same, each home could be finished, and its households agreed with a separate model that reads only the screens.
- 200 random edits, additions, removals and Undos of incomes, at every interval and from $0.01 to $9,999,999.99. The sheet's rows and total agreed with a separate ledger.
- Leaving the site and coming Back to answers that had changed since, Back during a form or a confirmation, odd URLs, storage that's blocked or is full and then freed, and quitting the browser after a save and after Start over.
- Odd ages, names in other scripts or with titles, and typing in the middle of the address.
- Every step from 320 to 1,100 pixels wide, high contrast, and the printout in dark mode and with very large type.

### Bugs

Both are small, and I found no wrong figure.

1. **Choosing a meals answer that's already shown doesn't count, so someone can be left off unasked.**
   - Input: Ann, 30, lists housemates Bo, 41, and Cy, 32. For Bo, choose "On their own". For Cy, choose "With Bo, but not you". Bo's card now shows "With Cy, but not you": click that, as Bo's own answer. Then change Cy to "With you".
   - Right: Bo is asked again. README.md says that someone who's left with nobody to buy food with is, "unless their own last answer was 'On their own'", and Bo's last was "With Cy".
   - Seen: Bo goes back to "On their own", no question is left on the step, and Bo is a separate household.
2. **The picture gives two people the same name.**
   - Input: Ann lists housemates `Robert Johnson`, 50, who buys food with her, and `Robert Johnson Jr.`, 25, on his own. Adding "Jr." is what the page suggests for a namesake.
   - Right: labels that tell them apart, since the picture is there to show which of them counts.
   - Seen: "Robert John…" sits at both tables, and only their colors differ. `Nguyễn Văn Hùng` and `Nguyễn Văn Hưng` are both "Nguyễn V…". The cards and the questions have the full names.

### For the owner to decide

These are as README.md describes them, or it's silent, but each could hurt a user.

1. **Should a child of 18 or more who stays only some nights be listed?** The People step says to list "children who stay only some nights", but only those under 18 are asked about nights. Ann, 40, earns $1,000 a month, and her child Kit, 17, stays on weekends: she's a household of one, with an estimate of $120. Correct Kit to 18, on their own for food and earning $1,400. Kit's four nights are ignored without a word, the sheet says that Kit "lives with a parent", and she's over the limit of $2,300.00. Any adult who stays only some nights is taken to live here in the same way.
2. **Does a spouse of 16 or 17 need someone to look after them?** Ann, 19, lists her spouse Bo, 17, and a housemate Cy, 40, on their own. She can't go on until she answers "With no parent here, who looks after Bo?", and "nobody" isn't a choice. "Cy does" puts Cy in her household.
3. **Should Escape ask before it drops a half-entered income?** It closes the form at once, like Cancel. Back asks first, and a click outside does nothing.
4. **Should a title be taken for a first name?** With `Mrs. Ann Lee` and `Mr. Bo Lee`, the page asks "Who does Mr. buy food with?", and the sheet's reason is "Mr. and Mrs. are a couple."

### Looks

- On a phone of 360 by 640, remove a cost and add another straight away. The Undo notice covers "Save cost" until it goes, and a tap there saves nothing.
- In a window of 960 or 980 pixels, the example's costs table on the Application step scrolls sideways. At 960, its monthly figures are cut off, as "$1,80" and "$26". The printout is whole.
- In light high contrast, the current step's name is black on dark blue, and can hardly be read.
