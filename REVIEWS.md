# Reviews

## 9 January 2027, at 8e7b849

I drove the built page in Chromium, with its keys and mouse, and printed to A4 PDFs. I tried ties against each rule for property, a chair who was interested, gone, at the door, out of office, changed or removed, and the edges of a new trustee's notice. I also tried bad numbers and half-typed dates and times (with Undo and reloads), double clicks, two tabs, deleting a meeting that's open in another tab, a vote in the coming minute, odd names, and copies that were cut short, opened twice or repeated an id. 100 trustees with 60 tied motions took about 0.1 s a key, and each of the 60 sheets to sign named its resolution.

### Bug

**Names that differ only in spacing, or in the style of an apostrophe, can be taken for two people.** README.md says that such names are the same. This breaks its rule 5, and can make up a quorum.

- **An interested trustee is named to sign the sale.** In the example, rename Helen Marsh as `H. M. Marsh`, and enter the secretary as `H.M. Marsh`. Resolution 2's second line should be left blank for another person, as it is for `H. M. Marsh`. It reads "H.M. Marsh, Secretary", under a clause which says that H. M. Marsh had a personal interest. The same happens with `Ann McDonald` and `Ann Mc Donald`, with `Ann Lee-Fox` and `Ann Lee - Fox`, and with `Ann O'Neill` and ``Ann O`Neill``, `Ann O´Neill` or `Ann O′Neill`.
- **One person makes up a quorum by counting twice.** The quorum is 3, and the trustees are `A. B. Lee`, Bo, Cy and `A.B. Lee`. Cy is absent, the rest are present, and the totals are 3 for. It should be in doubt, as a name is listed twice. It's carried with no doubts, and its extract counts "A. B. Lee, Bo and A.B. Lee".
- **One person is both signers.** The chair is `A. B. Lee`, and the secretary is `A.B. Lee`. The second line should be blank. Both lines are named.

### For the owner to decide

README.md allows each of these, but each could hurt. "The tie" is the ticket's meeting, with six trustees, Ann in the chair, and 3 for and 3 against.

1. **An extract can credit a casting vote to someone who wasn't asked about.** Answer "for" on the tie, and then choose Bo as chair. There's no doubt, and the extract says that "Bo's casting vote carried the resolution". Should the question be asked again?
2. **A tied property motion can be lost though the chair voted for it.** If property needs the votes of more than half of those in office, the tie with "for" is lost, and the workings say that it needed 4 and had 3. The ticket says that "for" carries it. Does the deed count the casting vote towards that share?
3. **A tie under a chair who isn't a trustee can't be settled.** It stays in doubt, saying that no chair is chosen, and the full record stays a draft. Should the form offer such a chair as a choice?
4. **A wrong year hides short notice.** Flo's term began on 27 October 2026, and 7 clear days are needed. Her own date is typed as 16 November 2025, for 2026. The extract says "duly convened", and gives only the others' date, 26 October. You've ruled that a date needs no earliest limit. Should the extract give the earliest date too?
5. **A secretary who was absent is named to sign.** Flo is the secretary, and a trustee who's marked absent. The extract says "Flo was absent", and names her to certify it. Should her line be blank?
6. **An interested secretary is named if she's entered another way,** as `Mrs H. Marsh` for the example's Helen Marsh. You've accepted this. Should she be chosen from the trustees, as the chair is?
7. **Totals can hide an interested trustee's vote.** Flo has an interest and stays, and the totals are 3 for and 2 against. It's carried with no doubt, though her hand may have been one of the three. You've accepted this too.
8. **One bad entry puts every saved meeting out of reach.** With one name damaged in a book of six meetings, only the example is listed. The text can be downloaded, but **Open a copy** refuses it, so the five sound meetings can't be got back from the page.
9. **The printed chart is crowded at 20 motions.** With 24 trustees and votes a minute apart, at A4's width, its times overlap and its counts run together as "242424…". Each motion's own figures are still given below it.

## 9 January 2027, second review, at 1b9eff1

The code is the same as above, so that review's bug and questions still stand. I drove the released page in Chromium, and looked where it hadn't:

- **Typing:** a click or a tap straight after typing, at widths from 390 to 1920 pixels; Ctrl+Z inside a box; a Korean input method; other scripts' digits, huge numbers and two-digit years; and accents that are composed in two ways.
- **Keeping the work:** full storage, going Back to a page after another tab had changed the book, dragging a motion and undoing it, and copies in other encodings.
- **Dates:** a vote just before and after the clock in four far time zones, and terms that had all ended, or began years ahead.
- **Printing to PDF:** the full record with up to 300 trustees, 30 extracts on Letter, landscape A4 and A5, and dark mode.

Below, "the six" is the ticket's meeting, without its casting vote or its totals.

### Bugs

**1. A tick that's clicked straight after a number is typed can be lost, and a wrong extract follows with no doubt.** The page moves while the mouse button or the finger is down. The box is left unticked, and nothing else shows that the click was missed. Each case below comes out right if Enter is pressed after the number.

- **An interested trustee is counted.** In the six, choose **Totals only**, type 6 in "Votes for", and go straight to click Bo's "Personal interest". Bo should be marked as interested, and the motion be in doubt, as 6 voted and 5 count. Instead the interest isn't entered, the page says "No doubts", and the extract lists Bo as "free of any declared interest". I saw this with a mouse at 800 to 1920 pixels wide, and by touch at 390 and 820. At 1366, the pointer is then over Cy's box, so clicking again without moving gives the interest to Cy.
- **On a phone, a rule is dropped, and a lost motion is carried.** At 390 pixels wide, with "Fewest who may decide" empty, as in any new record, type 3 there, and tap the box for "A majority is of all eligible trustees present". With 3 for, 1 against and 2 abstaining among the six, the motion should be lost. The tick isn't entered, and it's carried with no doubt. The ticks for leaving the room and for the casting vote are lost in the same way.

**2. The full record reports a waiver of notice that nobody gave.** In the six, the rules need 7 clear days, notice was given on 26 October, every term ended on 31 October 2026, and no vote is entered. "No quorum" is right, and the record should say that nobody was owed notice. It says "Every trustee in office waived notice: ." with a tick, and isn't marked as a draft. This is minor, as it happens only when nobody is in office, and there's no extract.

### For the owner to decide

README.md doesn't rule these out, but each could hurt.

1. **A slip that puts a term's start years ahead can make a quorum.** The six need 3, or more than half of those in office. Di, Ed and Flo are absent, and the others vote for. With Flo's first day in 2024, there's no quorum. Typed as 2042, it's carried with no doubt, though the extract does say "Flo wasn't in office until 1 January 2042". A start that's over 100 years back is a doubt. Should one that's far ahead be too?
2. **Work on another meeting, in another tab, takes Undo away.** Remove Bo, and the page says "Undo brings them back". Start a blank record in a second tab. Undo in the first is now disabled, though its meeting wasn't touched, so Bo has to be entered again. Should Undo be kept unless the same meeting changed?
3. **A copy with a misspelt key opens as if it were sound.** In a copy of the example, change `"interests"` to `"interest"`. It opens with no warning, and the sale's extract no longer discloses Helen Marsh's interest. That takes a file that's been edited or damaged. Should a key that the page doesn't know be refused?
4. **Moving a motion changes extracts that may have been signed.** Drag the example's sale to the end of the agenda. It becomes Resolution 5, and its reference changes from 899B-7207-14D5 to 2CB6-BA5B-418A. There's no warning, and the old reference isn't kept. Should the page remember which extracts were printed?
