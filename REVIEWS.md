# Reviews

## 9 January 2027, at 8e7b849

I drove the built page in Chromium, with its keys and mouse, and printed to A4 PDFs. I tried ties against each rule for property, a chair who was interested, gone, at the door, out of office, changed or removed, and the edges of a new trustee's notice. I also tried bad numbers and half-typed dates and times (with Undo and reloads), double clicks, two tabs, deleting a meeting that's open in another tab, a vote in the coming minute, odd names, and copies that were cut short, opened twice or repeated an id. 100 trustees with 60 tied motions took about 0.1 s a key, and each of the 60 sheets to sign named its resolution.

### Bug

**Names that differ only in spacing, or in the style of an apostrophe, can be taken for two people.** README.md says that such names are the same. This breaks its rule 5, and can make up a quorum.

- **An interested trustee is named to sign the sale.** In the example, rename Helen Marsh as `H. M. Marsh`, and enter the secretary as `H.M. Marsh`. Resolution 2's second line should be left blank for another person, as it is for `H. M. Marsh`. It reads "H.M. Marsh, Secretary", under a clause which says that H. M. Marsh had a personal interest. The same happens with `Ann McDonald` and `Ann Mc Donald`, with `Ann Lee-Fox` and `Ann Lee - Fox`, and with `Ann O'Neill` and ``Ann O`Neill``, `Ann O´Neill` or `Ann O′Neill`.
- **One person makes up a quorum by counting twice.** The quorum is 3, and the trustees are `A. B. Lee`, Bo, Cy and `A.B. Lee`. Cy is absent, the rest are present, and the totals are 3 for. It should be in doubt, as a name is listed twice. It's carried with no doubts, and its extract counts "A. B. Lee, Bo and A.B. Lee".
- **One person is both signers.** The chair is `A. B. Lee`, and the secretary is `A.B. Lee`. The second line should be blank. Both lines are named.

### For the owner to decide

README.md allows each of these, but each could hurt. "The tie" is the ticket's meeting, with six trustees, Ann in the chair, and 3 for and 3 against.

1. **An extract can credit a casting vote to someone who wasn't asked about.** Answer "for" on the tie, and then choose Bo as chair. There's no doubt, and the extract says that "Bo's casting vote carried the resolution". Should the question be asked again?
2. **A tied property motion can be lost though the chair voted for it.** If property needs the votes of more than half of those in office, the tie with "for" is lost, and the workings say that it needed 4 and had 3. The ticket says that "for" carries it. Does the deed count the casting vote towards that share?
3. **A tie under a chair who isn't a trustee can't be settled.** It stays in doubt, saying that no chair is chosen, and the full record stays a draft. Should the form offer such a chair as a choice?
4. **A wrong year hides short notice.** Flo's term began on 27 October 2026, and 7 clear days are needed. Her own date is typed as 16 November 2025, for 2026. The extract says "duly convened", and gives only the others' date, 26 October. You've ruled that a date needs no earliest limit. Should the extract give the earliest date too?
5. **A secretary who was absent is named to sign.** Flo is the secretary, and a trustee who's marked absent. The extract says "Flo was absent", and names her to certify it. Should her line be blank?
6. **An interested secretary is named if she's entered another way,** as `Mrs H. Marsh` for the example's Helen Marsh. You've accepted this. Should she be chosen from the trustees, as the chair is?
7. **Totals can hide an interested trustee's vote.** Flo has an interest and stays, and the totals are 3 for and 2 against. It's carried with no doubt, though her hand may have been one of the three. You've accepted this too.
8. **One bad entry puts every saved meeting out of reach.** With one name damaged in a book of six meetings, only the example is listed. The text can be downloaded, but **Open a copy** refuses it, so the five sound meetings can't be got back from the page.
9. **The printed chart is crowded at 20 motions.** With 24 trustees and votes a minute apart, at A4's width, its times overlap and its counts run together as "242424…". Each motion's own figures are still given below it.
