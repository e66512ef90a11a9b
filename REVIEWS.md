# Reviews

## 2027-01-08, at 24ec3a2

Tried on the built page, in Chromium:

- 250 random homes, with ages and nights at each rule's edge, against a separate model of the members, totals, number of proofs and estimate. In 93 of them a bill was split through the form. All agreed.
- Raising a split bill, splitting it twice, and adding, removing or correcting the age of an adult afterward.
- Undo, double clicks, two tabs, Start over, damaged drafts, and odd amounts and names.
- Printing with long names and with an Undo notice showing, the cost form at 320 pixels, and a home of 60.

Below, "the housemates" are those of the ticket on splitting. Ann, 30, Bo, 31, and Cy, 40, buy food together. Ann earns $1,600 a month at a job, Cy $900, and Bo nothing. "The rent" is $1,500 a month, split from Ann's form, which gives an estimate of $380.

### Bugs

All three are small.

1. **Raising a split bill can lower the estimate.**
   - Input: the housemates, with the rent. From Bo's form, split utilities of $149.96 every three months. The estimate is $395. Edit the bill to $149.97.
   - Right: at least $395. README.md says that raising a cost never lowers the estimate, which the ticket on costs gave as a rule that must hold.
   - Seen: the costs fall from $1,549.99 to $1,549.98, and the estimate to $394. Or, with Cy "On their own" and no other cost, raise a rent that's split from Ann's form from $560.75 to $560.76 every two weeks: $277 becomes $276.
   - Each share is as the ticket on splitting asks, so the owner may have to choose between the two rules.
2. **Undo changes the order of a person's incomes.**
   - Input: the housemates. After Ann's job, add her pension of $100 a month and child support of $50 a week. Remove the job, and press Undo.
   - Right: job, pension, child support, as before. README.md and the ticket say that one person's incomes stay in the order they were entered.
   - Seen: the application's income table and its proofs have pension, child support, job.
3. **A doubled space lets the same name be listed twice.**
   - Input: add `Ann Lee`, 30, and then `Ann  Lee`, 30, with two spaces. Make her a housemate who buys food with you, and give neither an income.
   - Right: "Ann Lee is already listed", as for `ann lee`. README.md says that two people can't have the same full name.
   - Seen: she's added without a word. The sheet has two rows that read "Ann Lee", one with "Ann Lee buys food with Ann Lee", and the estimate is $520, for a household of two. A no-break space gets past the check too.

### For the owner to decide

These are as README.md describes them, or it's silent, but each could hurt a user.

1. **Should the step say when an adult has been added since a bill was split?** Give the housemates the rent, and then add Di, 50, a housemate on her own. The sheet still claims all $1,500.00 and the estimate stays $380, with no note, though a removal gets one. If Di is entered before the split, it's $1,125.00 and $267, so the order of entry shows. Raising the old bill to $1,600 takes her in, and drops the estimate from $380 to $290. Only the form's list of shares shows why.
2. **Should a second split of the same bill get a warning?** Give the housemates the rent, and split it again from Bo's form. The sheet has six rows of "a share of $1,500.00" and claims $3,000.00, and the estimate is $410.
3. **Should the office always get the whole bill?** This is README.md's open question. With Di sharing, the rows read just "$375.00 once a month", against a lease for $1,500. The whole bill is also left off once a sharer is removed, or is corrected to under 18 and is still a member.
4. **Should Undo replace a later save?** Open the rent's form in one tab, and remove the rent in another. Save $900 in the first, and press Undo in the second. The rent is $1,500 again, and the $900 is gone without a word.
5. **May the monthly total differ from the whole bill's?** Utilities of $1,000 a year, split among the housemates, come to $83.34 a month. Unsplit, that's $83.33.

One more was settled by an earlier ticket, and is here only for its effect. Ann, 50, lists her grandchild Kit, 5, and ticks as Kit's parent Cy, a housemate on their own. She then adds Kit's mother Di, who buys food with her. No question opens, and Kit is left off the application.
