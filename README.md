# Trustees’ Resolution Record

After a meeting about a church's property, the secretary needs a record that a lawyer will trust. This web page checks, motion by motion, whether the meeting was properly called and enough eligible trustees were in the room. It then draws up an extract to sign for each motion that was carried.

It has no server, and what you enter stays in your browser. It checks only what it's told, and isn't legal advice.

## Starting it

You need Stet, and Node 22.15 or later. Run this in the project's folder, and open http://127.0.0.1:8080.

    stet run --watch

The first visit shows a made-up meeting about selling a church hall. Stet's pages are experimental, and this one has been tried only in Chromium.

## From a meeting to an extract

You go through the tabs from left to right, and the page saves as you go. Anything that's missing or contradictory is listed as a *doubt*, with a link to its field, and is counted on that field's tab. A motion gets its extract once it's carried and no doubt holds it up.

In this example, three trustees meet to sell their hall, and one of them is the buyer.

1. Press **Start your own record**. On **Meeting & rules**, fill in these boxes, and leave the others as they are.

   | Box | Entry |
   |-|-|
   | Church | Zion Chapel |
   | Place | the schoolroom |
   | Date | 5 January 2026 |
   | Opened at | 10:00 am |
   | Closed at | 12:30 pm |
   | Secretary | Eve Lamb |
   | Where the rules are written | rule 9 |
   | Fewest who may decide | 2 |

2. Press **Next: Trustees**. Type `Ann` in **Add a trustee**, press Enter, and give her first day in office as 1 January 2025. Do the same for `Ben` and `Cy`.
3. Press **Next: Notice**. These rules set no notice period, so there's nothing to enter.
4. Press **Next: Attendance**, and then **Mark the rest present**.
5. Press **Next: Motions**, and then **Add a motion**. Its title is `Sell the hall`, its exact wording is `That it be sold.` and the time of the vote is 12:05 pm.
6. Tick **Personal interest** in Cy's row, and type `He is the buyer`. One doubt is left: "No vote is entered for Ann or 1 other." Press **The rest voted for**, and the page says "No doubts".
7. Press **Next: Extracts**. The extract is ready to print, and **Copy text** gives this:

```text
Zion Chapel

Extract from the record of a meeting of the trustees

Held on 5 January 2026 at the schoolroom

Resolution 1: Sell the hall

It was resolved:

That it be sold.

1. Under rule 9, the quorum is 2 trustees. With 3 trustees in office, it was 2.

2. At the vote, at 12:05 pm, 2 trustees were in office, in the room and free of any declared interest: Ann and Ben.

3. The others were not counted, in the quorum or in the vote. Cy had a personal interest, and stayed in the room. The interest declared was: “He is the buyer”.

4. The resolution needed more than half of the votes for and against, and was carried with 2 for, 0 against and 0 abstaining.

5. For: Ann and Ben.

We certify that this is a true extract, and that the resolution was duly passed.

Signed: ____________  Date: ________
Name: ____________, A trustee who was counted

Signed: ____________  Date: ________
Eve Lamb, Secretary

Reference 0138-A6B9-0C74
```

Send the lawyer the **Full record** too, which has the workings for every motion, including any that failed. Then press **Save a copy**, since clearing the browser's data erases every meeting.

## The twelve rules

Rules 1 to 10 are proved, for every record that could be entered.

1. A trustee who was absent, out of office or personally interested never counts toward that motion's quorum.
2. A motion is declared carried or lost only if its votes for, votes against and abstentions add up exactly to the eligible people present. Until they do, it's in doubt, unless it had no quorum anyway.
3. No extract is issued for a motion that failed, or for one that's in doubt.
4. A unanimous motion is carried only if everyone who counted voted for it.
5. No extract names one person as both signers, or names a signer with a declared interest in it.
6. No extract is issued before the minute of its vote.
7. No motion is carried unless every trustee in office had the notice that it needed, or waived it.
8. A property motion is carried only if it meets every property rule, and would also have been carried as ordinary business.
9. A casting vote changes nothing unless the rules allow one and the motion was tied.
10. No motion is carried by the casting vote of a chair who didn't count for it.

Rules 11 and 12 are only tested.

11. What's typed and what's clicked are both recorded, however quickly one follows the other.
12. Names that differ only in case, spacing or punctuation never count twice, sign twice, or get round an interest.

The proofs start from what's in the record, and end before anything is shown or printed. Getting what's typed into the record, handing it and the device's time to the rules, and drawing the papers are only tested. So is telling whether two names are the same, on which rule 5 rests. [How it's checked](#how-its-checked) says exactly where the line falls.

## The rules in detail

### Doubts

A doubt holds up every motion, one kind of business, or one motion.

A doubt about the meeting or a trustee's entries holds up every motion. That includes a date in the future, two breaks that overlap, a name that's typed but not yet added, and a name that's listed twice. A doubt about notice or the rules for property is listed once, and holds up just the motions that depend on its entry, which may be none. Any other doubt holds up only its own motion.

Some doubts may be real breaches: a vote, a proposer or a seconder who doesn't count, an interested trustee who should have left, or notice that was short, missing or didn't name the business. These advise you to leave a true entry as it is, and to put the motion again, at a properly called meeting if notice was at fault. Advice is shown on screen, and never printed.

### Typing

The form turns down what it can't read, such as 31 September or a time with no am or pm. That's a doubt from the moment that you leave the box, press Enter, or reload or close the page. What happens next depends on the box.

- An arrival, a departure, a last day, a notice period, a date of notice or the quorum for property stays in doubt until you type it again or press **Leave it blank**. The doubt says what to type.
- A total stays in doubt until you type it again, and its doubt says what to type too. One that you rub out is 0.
- Any other date, time or number is cleared, and so is missing.

If the browser crashes while you're typing a date, a time or a number, the last value that was saved stands, with no doubt. It may be one that the typing only passed through.

After you type in any box, one click or tap works on the control that you aimed at. The entry is saved as the press begins, and its effects are shown once the press has ended.

An entry with nothing visible in it is blank. One that has only punctuation isn't.

### Names

Wherever names are compared, case, spaces, invisible marks and punctuation make no difference, so "A. B. Lee" is "AB Lee". Punctuation includes every style of hyphen and apostrophe, with `` ` ``, ´ and ′. Names are printed as they're typed. Two people such as "Jo Ann Lee" and "Joann Lee" are taken for one, until you add a word or a number to tell them apart.

Any other letter, digit, accent or symbol makes another name, so "Ann Lee", "Ann Lée", "A. Lee" and "Mrs Ann Lee" are four people. The page can't know that one person is entered under two such names. She could then be counted twice, be named on both lines to sign, or be named to sign despite an interest.

### Who counts

The quorum is the greater of a fixed number and an optional share of the trustees in office, rounded up. Interested trustees are among those in office, so an interest never lowers the quorum. The page can't know of an interest that wasn't declared. If the rules say that an interested trustee must leave the room, and one stayed, the motion remains in doubt.

A term includes the whole of its first and last days, so someone who's appointed or retires at the meeting is in office for all of it. Each trustee has one term, so enter the one that matters for this meeting. The chair needn't be in office.

A first day more than 365 days after the meeting's date is a doubt, as is one whose year is more than 100 before the meeting's. A slip within those limits isn't noticed, and nor is a last day that's too early but still follows the first. Either can take a trustee out of office, and so lower the quorum.

Presence is judged at the minute of the vote. Someone who came or went in that very minute isn't counted, and the motion is in doubt until the times show which came first.

A meeting opens and closes on the same day. A vote that's later than the device's clock, in the device's time zone, is a doubt about that motion, which clears by itself as the vote's minute begins. A closing time that's still to come is no doubt.

### Votes

Each motion has its own majority: more than half, two thirds, three quarters or unanimous. One abstention loses a unanimous motion. For the others, the church's rules say whether abstentions are part of the number that the majority is measured against. A tie is lost, unless the chair's casting vote carries it.

You enter votes by name, or as totals. A vote by name for someone who doesn't count is never tallied, and is a doubt. A proposer and a seconder are optional, but if they're named they have to count at the vote.

Totals are always allowed, even when someone who doesn't count is in the room, though the page can't then know whose hands went up. While a total is unread, no sum is given or compared, and no majority or number of votes needed is worked out.

Totals aren't compared with the number present while another doubt could change that number. That's a doubt about the date, the time of the vote, the chair, a trustee's name, or the term or attendance of someone who might count. The workings and the chart still show the count so far.

### The casting vote

The chair has a casting vote only if that's ticked in the church's rules, and it starts unticked.

A motion is tied when it has a quorum, its votes add up, its own majority is more than half, and its votes for and against are equal, and not 0. Where abstentions are part of the majority, it's tied only if nobody abstained. Until the votes add up, nothing speaks of a tie or asks for the casting vote.

With the tick, a tied motion is in doubt until you answer how the chair used the casting vote. "For" carries it, and "against" or "not at all" loses it, however the chair first voted. If the chair doesn't count for the motion, nothing is asked, and it's lost. If no chair is chosen, it's in doubt. The form has one choice for a chair who's "not recorded, or not a trustee", so a tie under an outside chair stays in doubt.

The casting vote is never added to the totals, and it meets only a majority of more than half, whether that's the motion's own or the least for property. So a tied property motion is still asked about, but under rule 8 it's lost if it's short of a least majority of two thirds or more, or of the share of those in office who must vote for it. The casting vote isn't one more trustee towards that share.

The answer belongs to the motion. It stands if you choose another chair who also counts, and the extract then names that chair. An answer that no longer applies is kept, but isn't read or printed.

The overview, the workings and the full record give the answer. The number of votes needed is shown as for any other motion, and the workings say when the casting vote made up the last one. An extract says that the casting vote carried the resolution, names the chair, and cites the rules' source.

### Property business

The rules for property are optional, and need their own source, though a source by itself isn't a rule. They're any of a notice period, a quorum (a number, a share of those in office, or the greater of both), a least majority, and a share of all those in office who must vote for the motion. That last share includes the absent and the interested, and is rounded up.

Once there's any property rule, a motion is in doubt until it's marked as ordinary or property, and meanwhile its workings show what ordinary business needs. The page doesn't check that a motion is rightly marked as ordinary, or any consent that a sale needs.

A property motion must meet the ordinary rules, its own majority and the property rules. Short of either quorum, it has no quorum. Short of any majority or share, it's lost.

### Notice

A notice period is optional, and is 1 to 365 clear days. Those leave out the day of the notice and the day of the meeting, so notice on or after the meeting's day gives none. With no period at all, any dates and waivers are kept but not read, and raise no doubt.

An ordinary motion needs the ordinary period, if any. If either period is set, a property motion needs the longer, and must have been named in the notice. With an ordinary period and no property rule, marking a motion is optional, but one that's marked as property must still have been named. Notice that's short or missing, or didn't name the business, is a doubt. Notice never changes who counts, and doesn't hide a wrong sum.

Everyone in office on the meeting's day is owed notice, even if absent, interested or newly appointed, and nobody else is. Each of them relies on the common date, unless they're entered as having another date, as given none, or as having waived notice. The common date is needed only if someone relies on it. Attending isn't a waiver. A waiver excuses both lateness and not naming, for that trustee alone.

A trustee whose term began after the common date can't rely on it, which is a doubt until something else is entered for them. A date of their own may be before their term began.

The page doesn't check how notice was sent. No date of notice has an earliest limit, so one that's mistyped as too early, such as 2025 for 2026, can hide short notice. An extract gives only the latest date, so check the others in the full record. That gives each trustee's notice, or says that notice wasn't checked. If nobody was in office, it says that nobody was owed notice.

### Extracts and signing

An extract cites each rule that applied, and how it was met. It says "duly convened" only if a notice period applied to its own motion.

It has two lines to sign. The first names the chair, unless no chair is chosen or the chair didn't count for that motion. The second names the secretary, unless she's the chair who signs it, or a trustee with a declared interest in that motion. Her line is then left blank for another person, and there's no doubt. She's recognised only by her [name](#names), and she's named even if she's a trustee who's marked as absent.

An extract's reference is a digest of its words, for comparing a paper with the record, and isn't a signature. Moving a motion changes its number, and so the references of its extract and of any others that are renumbered. There's no warning, and the page doesn't remember what was printed or signed.

A printed sheet with lines to sign names the church, the meeting's date, and the resolution's number and title. That only repeats the extract's heading, so it isn't repeated in the copied text, and changes no reference.

The full record's printed chart is crowded with 20 or so motions, and its times and counts may overlap. Each motion's own figures are still given below it.

### Meetings, copies and damage

Changes can be undone, one visit to a box at a time. A change to any meeting in another tab takes away this tab's Undo.

The **Meetings** menu starts the next meeting with the same rules, including any casting vote, and the same trustees, apart from those whose terms had certainly ended. It keeps no date of notice or waiver.

The made-up meeting is the example only while its church has the same name. With any other name it's an ordinary record, and a meeting that didn't begin as the example never becomes it.

Records that an earlier version saved still open, and are judged by today's rules. A key that's left out is taken as blank, or as its first setting, since earlier versions saved fewer. No earlier version will be put back, so none has to read what this one saves.

**Open a copy** refuses a file that repeats an id, mentions a trustee who isn't listed, or has, at any depth, the same key twice or a key that no version of the page has saved there. The open meeting stays as it was. Other damage can't be noticed if what's left could have been saved, as with a changed name, date or number, or an interest, a vote or a motion that's gone whole. So compare the extracts' references with the papers.

The browser keeps all your meetings in one *book*. Unlike a copy, the book isn't checked for unknown keys, and any that it has are skipped. But one damaged meeting, or a repeated id, makes the whole book unreadable, and the page then starts afresh with the example. A notice offers the unreadable text as a download, exactly as it was saved, until you discard it and confirm. If that happens again, each text has its own notice. **Open a copy** refuses that text, so even its sound meetings can't be got back from the page.

## How it's checked

The claims use terms such as "in office" and "a quorum", which are defined in `promises.stet`, `settled.stet` and `constitution.stet`, in `site/src/rules`.

### What else is proved

**Counting.** A trustee counts exactly when the entries show them in office, in the room and without a declared interest, and a vote by name is tallied only if its trustee counts. The quorum is the smallest number that meets the church's rules, and the votes needed for any one majority or share are the fewest that meet it. The figure that's shown for a motion, which may have several to meet, is only tested.

**Outcomes.** A carried motion met every quorum, majority and share that applies to it. A lost one met every quorum, but fell short of a majority or a share, and one with "no quorum" fell short of a quorum.

**Ties.** No motion is taken as tied while its votes don't add up, or a total that's in use couldn't be read. A carried motion had more votes for it than against, unless a casting vote carried its tie. Where the rules allow a casting vote, a tie is in doubt until a chair is chosen and, if that chair counts, until the answer is entered. A tie that the chair votes for is lost only if it's property business that needs a greater majority, or a share of those in office.

**Doubts.** A motion is in doubt exactly when a doubt holds it up. It's always decided if its record is complete and consistent, and never otherwise, and `settled.stet` lists what that takes. As a separate check on that list, `harms.stet` proves that no motion is decided while:

- a trustee who might have counted came or went in the very minute of the vote;
- an interested trustee who came, and had to leave, isn't certain to have been out of the room;
- a vote by name is entered for a listed trustee who doesn't count, or the proposer or seconder doesn't count or isn't listed;
- a last day, a present trustee's arrival or departure, a total that's in use, or a period or property quorum that applies couldn't be read;
- a present trustee has a break that lacks a time, overlaps another, or falls outside their stay;
- a trustee is left out of office by a first day more than 365 days after the meeting;
- the vote falls outside the meeting, or the meeting's day hasn't come;
- a period applies, and a trustee in office who didn't waive notice lacks its clear days, rests on a common date from before their term began, or wasn't told of this property business;
- the motion isn't marked as ordinary or property, and there's a property rule.

The proofs say only whether there's a doubt. Its words, its advice and its link are only tested, as are which doubts a wrong sum waits for, and the listing of a doubt that holds up several motions, or none.

**Extracts.** Each carried motion has one extract, in the agenda's order, with that motion's number, title and wording. It's drawn up from the right facts: who counted, who didn't, the ordinary quorum, and the votes that were entered. It has a sentence on the casting vote exactly when the votes for and against were equal, and says "duly convened" exactly when a period applied. It has two lines to sign, and each name there belongs to a trustee who counted, or else matches no trustee with a declared interest.

Of its other words, only the three figures for the votes are proved. The church, date and place, the lists of names, the sentences on notice, quorums, property and the casting vote, the reference, and putting them all together are only tested. So are trimming a title or a wording, and that the chair and the secretary are named when they may be.

**Changes.** Each trustee, motion and meeting keeps an id of its own, so no row of the list of trustees is counted twice, or shares a vote with another. Where a meeting is filed, brought back by Undo or changed outside `edits.stet`, that's checked as it happens, unless the compiler can see that the ids are untouched. A change that repeated one would be stopped, and not saved.

Changing one trustee leaves the other trustees as they were, and changing or deleting one meeting leaves the other meetings. Changing or removing one motion keeps the other motions' votes by name, interests, proposers and seconders, but that it keeps their wording, times, totals and casting votes isn't proved. Removing a trustee leaves no vote by name, interest or role of theirs behind, and keeps everyone else's. After any change, a meeting mentions only trustees who are listed, even if another tab had just removed one. That a change is made at all, and what **Mark the rest present** and **The rest voted for** enter, are only tested.

A meeting is deleted, or an unreadable text discarded, only after a yes, but that it's the one you were asked about isn't proved. A meeting whose church doesn't have the example's name is never called the example.

**The next meeting.** It has the same rules, and no date of notice or waiver. Each of its trustees has the term that they had before, even if its last day couldn't be read, and isn't yet marked as present or away. That their old arrivals, departures and breaks are cleared isn't proved. Nobody is left out unless their term ended before the last meeting, and that meeting's day has come.

### How the rest is tested

Verdicts, doubts, and every name and figure on an extract are compared with a separate, plain model on thousands of generated meetings, and a few are read back from the page. Some have rules for notice and property, and some are mostly ties. For a doubt about notice or the rules, the model checks which motions are held up, but not the words. Generated meetings also check that nothing gives a sum while a total is unread, and that the workings report only the notice and waivers that were entered.

Telling that an entry is blank is tried with every space and invisible mark in Unicode, and matching names with all of its punctuation too.

Page tests work the forms, Undo, files, two tabs at once and a phone's width. They read back the doubts and their links, the casting vote's question, the chart, the round tables and the full record, and compare them with answers worked out by hand. The chart's bars are also compared with who a vote would find in the room. In Chromium, dates and times are typed key by key, the page is reloaded partway through, and every box is left by a press, during which no control may move.

Saved data is tried with books from two earlier versions, with a misspelt or extra key at each place in several copies, and with generated runs of damage, changes and reloads in two tabs. `test/sheets.py` prints the example to an A4 PDF, with the sale's wording from 1 to 30 times as long, and reads each sheet back.

Nothing has been tried on paper, with a screen reader or on a real phone, since touch is only emulated. That the open tab stands out was judged from pictures.

## The code

[AGENTS.md](AGENTS.md) says where the code and the tests are.

    stet prove             # proves the claims
    stet test              # runs the tests, some of them in Chromium
    stet test --scripts    # also runs test/sheets.py, which needs Python 3.10 or later
    stet release           # writes the site to site/dist

The page uses Stet's look, data tables, sortable list, undo, file button, icons, tabs, menus, dialog, toasts, tooltips and shortcuts. It leaves out the data table's `grid`, because a doubt has to link to a field that's always there, and a grid draws one only for the cell that's being edited. It leaves out `combobox`, because a plain select is enough for a board of trustees, and each interest needs a description beside it, which a MultiSelect's chip doesn't have. It leaves out `avatar`, because the chairs are part of an SVG drawing, and are coloured by vote and not by name.
