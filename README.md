# Trustees’ Resolution Record

A web page for a church's secretary. It checks, motion by motion, whether the meeting was properly called and enough eligible trustees were in the room for a decision to stand, and draws up extracts for signing. It has no server, and what's entered stays in the browser.

It's written in Stet, whose pages are experimental. It has been tried only in Chromium.

## Using it

The first visit shows a made-up meeting about selling a church hall, with one doubt left to settle. Press **Start your own record**, and go through the tabs:

1. **Meeting & rules:** the date and times, and from the trust deed the quorum, any casting vote, any notice period and any rules for property.
2. **Trustees:** everyone's term of office.
3. **Notice:** if there's a period, when notice was given, and who had it on another day, had none or waived it.
4. **Attendance:** who came, arrived late, stepped out or left early.
5. **Motions:** the wording, the time of the vote, whether it's property business, any personal interests, and the votes, by name or as totals. A tie may ask how the chair used the casting vote.
6. **Extracts** and **Full record:** the papers to print. The record has the motions that failed too.

Anything that's missing or contradictory is listed as a *doubt*, with a link to its field, and is counted on that field's tab. Changes are saved as you go, and can be undone, one visit to a box at a time. The **Meetings** menu starts the next meeting with the same rules and trustees, apart from those whose terms had certainly ended. Clearing the browser's data erases every meeting, so use **Save a copy** for a backup.

    stet run --watch    # serves it at http://127.0.0.1:8080 (needs Node 22.15 or later)
    stet prove          # proves the claims
    stet test           # runs the tests, some of them in Chromium; --scripts also prints on A4
    stet release        # writes the site to site/dist

## The rules that it keeps

1. A trustee who was absent, out of office or personally interested never counts toward that motion's quorum.
2. A motion is declared carried or lost only if its votes for, votes against and abstentions add up exactly to the eligible people present. Until they do, it's in doubt, unless it had no quorum anyway.
3. No extract is issued for a motion that failed, or for one that's in doubt.
4. A unanimous motion is carried only if everyone who counted voted for it.
5. No extract names one person as both signers, or names a signer with a declared interest in it.
6. No extract is issued before the minute of its vote.
7. No motion is carried unless every trustee in office had the notice that it needed, or waived it.
8. A property motion is carried only if it meets every property rule, and would also have been carried as ordinary business.
9. A casting vote changes nothing unless the rules allow one and the motion was tied.
10. No motion is carried by the casting vote of a chair who didn't count for it.
11. What's typed and what's clicked are both recorded, however quickly one follows the other.
12. Names that differ only in case, spacing or punctuation never count twice, sign twice, or get round an interest.

The brief left these open, and the owner has settled them:

- The quorum is the greater of a fixed number and an optional share of the trustees in office, rounded up. Interested trustees are among those in office, so an interest never lowers the quorum.
- A term includes the whole of its first and last days, so someone who's appointed or retires at the meeting is in office for all of it. Each trustee has one term, so enter the one that matters for this meeting.
- A first day more than 365 days after the meeting's date is a doubt about that trustee, as is one whose year is more than 100 before the meeting's. A slip that stays within those limits isn't noticed, and nor is a last day that's too early but still follows the first. Either can take a trustee out of office, and so lower the quorum.
- Presence is judged at the minute of the vote. Someone who came or went in that very minute isn't counted, and the motion is in doubt until the times show which came first.
- Each motion has its own majority: more than half, two thirds, three quarters or unanimous. A unanimous motion needs a vote for it from every trustee who counts, so one abstention loses it. For the others, the church's rules say whether abstentions are part of the number that it's measured against. A tie is lost, unless the chair's casting vote carries it.
- A vote that's entered for someone who doesn't count is never tallied, and is a doubt. A proposer and a seconder are optional, but if they're named they have to count at the vote.
- If the rules say that an interested trustee must leave the room, and one stayed, the motion remains in doubt.
- Such a vote, proposer, seconder or stay may be a real breach. So on screen its doubt advises leaving a true entry as it is, and putting the motion again. The printed record gives the doubt without the advice.
- An entry that the form turns down, such as a time with no am or pm, or 31 September, is a doubt from the moment that you leave its box, press Enter, or reload or close the page. An arrival, a departure or a last day stays in doubt until it's typed again or you press **Leave it blank**, and a total until it's typed again. On screen, those doubts say what to type. The entries for notice and property are covered below. Any other date, time or number is cleared, and so is missing. A total that's rubbed out is 0.
- After typing in any box, one click or tap works on the control that it was aimed at, and keeps what was typed. The entry is saved as the press begins, and its effects are shown once the press has ended.
- A doubt about the meeting or a trustee's entries holds up every motion. That includes a date in the future, two breaks that overlap, a name that's typed but not yet added, and a name that's listed twice.
- Totals aren't compared with the number present while another doubt could change that number. That's a doubt about the date, the time of the vote, the chair, a trustee's name, or the term or attendance of someone who might count. The workings and the chart still show the count so far.
- Wherever names are compared, case, spaces, invisible marks and punctuation make no difference. Punctuation includes every style of hyphen and apostrophe, with `` ` ``, ´ and ′. So "A. B. Lee" is "AB Lee". Names are printed as they're typed.
- That rule goes no further. Any other letter, digit, accent or symbol makes another name, so "Ann Lee", "Ann Lée", "A. Lee" and "Mrs Ann Lee" are four people. And two people such as "Jo Ann Lee" and "Joann Lee" are taken for one, until a word or a number is added to tell them apart.
- An entry with nothing visible in it is blank. One that has only punctuation isn't.
- While a total is unread, no sum is given or compared, and no majority or number of votes needed is worked out.
- Totals are always allowed, even when someone who doesn't count is in the room.
- The chair needn't be in office. A chair who didn't count for a motion isn't asked to sign its extract as chair.
- The secretary isn't named on an extract if she's the chair who signs it, or a trustee with a declared interest in that motion. Her line is left blank for another person, and there's no doubt. She's recognised only by her name, by the rule above, so "Mrs H. Marsh" isn't taken for the trustee "Helen Marsh", and would be named.
- A printed sheet with lines to sign names the church, the meeting's date, and the resolution's number and title. That only repeats the extract's heading, so it isn't repeated in the copied text, and changes no reference.
- A vote that's later than the device's clock, in the device's time zone, is a doubt about that motion. It clears by itself as the vote's minute begins. A closing time that's still to come is no doubt.
- A meeting opens and closes on the same day.
- The example is the example only while its church has the same name, by the rule above. With any other name it's an ordinary record. A meeting that didn't begin as the example never becomes it.
- One damaged meeting makes the whole saved book unreadable, and the page then starts afresh with the example. A notice offers the unreadable text as a download, exactly as it was saved, until you discard it and confirm. If that happens again, each text has its own notice.
- A copy is refused as damaged if it has, at any depth, a key that no version of the page has saved there, or the same key twice. The open meeting stays as it was.
- Other damage to a copy can't be noticed if what's left could have been saved: a changed name, date or number, or an interest, a vote or a motion that's gone whole. A key that's left out is taken as blank, or as its first setting, since earlier versions saved fewer. Compare the extracts' references with the papers. The book that's kept in the browser isn't checked for unknown keys.
- Records that an earlier version saved still open, and are judged by today's rules. No earlier version will be put back, so none has to read what this one saves.

**Property business**

- The rules for property are optional, and need their own source. They're any of a notice period, a quorum (a number, a share of those in office, or the greater of both), a least majority, and a share of all those in office who must vote for the motion. That share includes the absent and the interested, and is rounded up. A source by itself isn't a rule.
- Once there's any property rule, a motion is in doubt until it's marked as ordinary or property. Meanwhile its workings show what ordinary business needs.
- A property motion must meet the ordinary rules, its own majority and the property rules. Short of either quorum, it has no quorum. Short of any majority or share, it's lost.

**Notice**

- A period is optional, and is 1 to 365 clear days. Those leave out the day of the notice and the day of the meeting, so notice on or after the meeting's day gives none.
- An ordinary motion needs the ordinary period, if any. If either period is set, a property motion needs the longer, and must have been named in the notice.
- Everyone in office on the meeting's day is owed notice, even if absent, interested or newly appointed. Nobody else is. Attending isn't a waiver.
- Each trustee relies on the common date, unless they're entered as having another date, as given none, or as having waived notice. The common date is needed only if someone relies on it. A waiver excuses both lateness and not naming, for that trustee alone.
- A trustee whose term began after the common date can't rely on it. That's a doubt until something else is entered for them. A date of their own may be before their term began, and no date of notice has an earliest limit.
- With an ordinary period and no property rule, marking a motion is optional. One that is marked as property must still have been named.
- With no period at all, any dates and waivers are kept but not read, so they raise no doubt.
- Notice that's short or missing, or didn't name the business, is a doubt. On screen only, it advises leaving a true entry as it is, and putting the motion again at a properly called meeting.
- Notice never changes who counts, and doesn't hide a wrong sum.
- An extract cites each rule that applied, and how it was met. It says "duly convened" only if a period applied to its own motion. The full record gives each trustee's notice, or says that notice wasn't checked. If nobody was in office, it says that nobody was owed notice.
- The next meeting keeps the rules, but no notice or waiver.

For both, a period, a quorum or a date that the form turns down stays a doubt until it's typed again or you press **Leave it blank**. Each doubt is listed once, and holds up just the motions that depend on its entry, which may be none.

**The casting vote**

- The chair has one only if that's ticked in the church's rules. It starts unticked, and the next meeting keeps the tick.
- A motion is tied when it has a quorum, its votes add up, its own majority is more than half, and its votes for and against are equal, and not 0. Where abstentions are part of the majority, it's tied only if nobody abstained. Until the votes add up, nothing speaks of a tie or asks for the casting vote.
- With the tick, a tied motion is in doubt until it's answered how the chair used the casting vote. "For" carries it, and "against" or "not at all" loses it, however the chair first voted. The casting vote is never added to the totals, so rule 2 stands.
- If the chair doesn't count for the motion, nothing is asked, and it's lost. If no chair is chosen, it's in doubt.
- An answer that no longer applies is kept, but isn't read or printed.
- The overview, the workings and the full record give the answer. An extract says that the casting vote carried the resolution, names the chair, and cites the rules' source. The number of votes needed is shown as for any other motion, and the workings say when the casting vote made up the last one.
- Rule 8 outranks "for carries it". A tied property motion is still asked about, but is lost if it's short of a least majority of two thirds or more, or of the share of those in office who must vote for it. The casting vote isn't one more trustee towards that share.
- If the least majority for property is just more than half, the casting vote meets it, as it meets the motion's own.
- The answer belongs to the motion, so it stands if another chair is chosen who also counts. The extract then names that chair.
- The form has one choice for a chair who's "not recorded, or not a trustee". That's taken as no chair chosen, so a tie under an outside chair stays in doubt.

**Limits**

The page checks what it's told, and isn't legal advice. It can't know of an undeclared interest, of one person listed under two spellings, or of whose hands went up when only totals are entered. It doesn't check how notice was sent, whether a motion is rightly marked as ordinary, or any consent that a sale needs. An extract's reference is a digest of its words, for comparing a paper with the record, and isn't a signature.

- A date of notice that's mistyped as too early, such as 2025 for 2026, can hide short notice. An extract gives only the latest date, so check the others in the full record.
- A secretary who's a trustee is named to sign even if she's marked as absent.
- Moving a motion changes its number, and so the references of its extract and of any others that are renumbered. There's no warning, and the page doesn't remember what was printed or signed.
- A change to any meeting in another tab takes away this tab's Undo.
- **Open a copy** refuses the text of an unreadable book, so even its sound meetings can't be got back from the page.
- The printed chart is crowded with 20 or so motions, and its times and counts may overlap. Each motion's own figures are still given below it.

## What's proved

These hold for every record that could be entered, within the limits under **Where the proofs stop**. Terms such as "in office" and "a quorum" are defined in `site/src/rules/promises.stet`, `settled.stet` and `constitution.stet`.

**Counting**

- A trustee counts exactly when the entries show them in office, in the room and without a declared interest.
- The quorum is the smallest number that meets the church's rules.
- The votes needed for any one majority or share are the fewest that meet it. The figure that's shown for a motion, which may have several to meet, is only tested.
- A vote by name is tallied only if its trustee counts.
- A carried motion met every quorum, majority and share that applies to it, and its votes add up.
- A lost motion met every quorum, and its votes add up, but it fell short of a majority or a share.
- A motion with "no quorum" fell short of a quorum.
- A property motion that's carried would also have been carried if it were marked as ordinary.
- A unanimous motion that's carried had as many votes for it as there were trustees who counted.

**The casting vote**

- No motion is taken as tied while its votes don't add up, or a total that's in use couldn't be read.
- A casting vote changes no outcome unless the rules allow one and the motion is tied.
- A carried motion had more votes for it than against, unless it was tied, the rules allow a casting vote, and a chair who counted for it used that vote for it.
- A casting vote meets a majority of more than half, and no other majority or share. So a tied motion that the chair votes for is lost only if it's property business that needs a greater majority, or a share of those in office.
- Where the rules allow a casting vote, a tied motion is in doubt until a chair is chosen. If that chair counts, it's also in doubt until it's entered how the vote was used.

**Doubts**

- A motion is in doubt exactly when a doubt is raised about it, about its notice or rules, or about the meeting.
- A motion is always decided if its record is complete and consistent, and never otherwise. `settled.stet` lists what that takes.
- As a separate check on that list, `harms.stet` proves that no motion is decided while:
  - a trustee who might have counted came or went in the very minute of the vote;
  - an interested trustee who came to the meeting, and had to leave, isn't certain to have been out of the room;
  - a vote by name is entered for a listed trustee who doesn't count;
  - its proposer or seconder doesn't count, or isn't listed;
  - a last day, a present trustee's arrival or departure, or a total that's in use couldn't be read;
  - a present trustee has a break that lacks a time, overlaps another, or falls outside their stay;
  - a trustee is left out of office by a first day more than 365 days after the meeting;
  - the vote falls outside the meeting, or the meeting's day hasn't come;
  - a trustee in office, who didn't waive notice, lacks the clear days of any period that applies to it;
  - a period applies to it, and a trustee in office rests on a common date from before their term began;
  - it's property business that wasn't named, there's a period, and a trustee in office didn't waive notice;
  - a period or a property quorum that applies to it couldn't be read;
  - it isn't marked as ordinary or property, and there's a property rule.

**Extracts**

- Each carried motion has one extract, in the agenda's order, and no other motion has any.
- None is issued before the minute of its vote.
- An extract's number, title and wording are all those of its own motion.
- It's drawn up from the right facts: who counted, who didn't, the ordinary quorum, and the votes that were entered, which add up. Of the sentences that give those facts, only the three figures for the votes are proved.
- A sentence on the casting vote is drawn up exactly when the votes for and against were equal. Whom it names and what it cites are only tested.
- The sentence that's signed says "duly convened" exactly when a notice period applied to its motion.
- It has two lines to sign, which never have the same name. Each name there belongs to a trustee who counted, or else matches no trustee with a declared interest in the motion. That the chair and the secretary are named when they may be is only tested.

**Changes**

- Each trustee, motion and meeting keeps an id of its own, whatever is added, changed, moved or removed. So no row of the list of trustees is counted twice, or shares a vote with another.
- Changing one trustee leaves the other trustees as they were.
- Changing or removing one motion keeps the other motions' votes by name, interests, proposers and seconders. That it keeps their wording, times, totals and casting votes isn't proved.
- Removing a trustee leaves no vote by name, interest or role of theirs behind, and keeps everyone else's.
- After any change, a meeting mentions only trustees who are listed, even if another tab had just removed one.
- Changing or deleting one meeting leaves the others as they were.
- A meeting is deleted, or an unreadable text discarded, only after a yes. That it's the one you were asked about isn't proved.
- A meeting whose church doesn't have the example's name is never called the example.
- The next meeting has the same rules, and no date of notice or waiver.
- Each trustee of the next meeting has the term that they had at the last, even if its last day couldn't be read, and isn't yet marked as present or away. That their old arrivals, departures and breaks are cleared isn't proved.
- Nobody is left out of the next meeting unless their term ended before the last meeting, and that meeting's day has come.

**Where the proofs stop**

- They start from what's in the record. Getting what's typed into it, which includes noticing that the browser turned an entry down, is only tested. So is handing the open meeting and the device's date and time to the rules.
- The proofs about changes cover only what's listed above. That a change is made at all, and what **Mark the rest present** and **The rest voted for** enter, are only tested.
- The proofs say whether there's a doubt, and not how it's worded, what it advises or which field it links to. Which doubts a wrong sum waits for is only tested. So is listing a doubt that several motions share, or that holds up none.
- Whether two names are the same is only tested. A person who's entered under two names that the rule doesn't match can be counted twice, be named on both lines to sign, or be named to sign despite an interest.
- Telling that a text is blank, and trimming a title or a wording, are only tested.
- The proofs end before anything is shown or printed. The rest of an extract is only tested: the church, date and place, the lists of names, the sentences on notice, quorums and property, the reference, and putting them all together.

## What's checked as it runs

- A file, or the book saved in the browser, is refused if it repeats an id. A file is also refused if it mentions a trustee who isn't listed, or has a key that the page doesn't know.
- Where a meeting is filed, brought back by Undo or changed outside `edits.stet`, its ids are checked as that happens, unless the compiler can see that they're untouched. A change that repeated one would be stopped, and not saved.

## What's only tested

- Verdicts, the doubts that are raised, and every name and figure on an extract are compared with a separate, plain model on thousands of generated meetings. Those have three motions, a chair, movers, interests, trustees who come and go several times, and slips in the votes. Thousands more have rules for notice and property too, where the model checks which motions a shared doubt holds up, but not its words. Thousands more are mostly ties, with and without a casting vote. A few without those rules are also read back from the page.
- That the example, as it was saved before notice was checked and before the casting vote, keeps its verdicts and references.
- That nothing gives or compares a sum while a total is unread, and that the workings report only the notice and waivers that were entered. Both are tried on generated meetings.
- That a copy with a misspelt or extra key is refused, for each key and object in several copies.
- When the casting vote is asked about, and how the overview, the workings and the full record give the answer.
- That each sheet with lines to sign names the church, the date and the resolution. `test/sheets.py` has Chromium print the example to an A4 PDF, with the sale's wording from 1 to 30 times as long, and reads each sheet back. It needs Python 3.10 or later.
- The doubts' words, and that their links put the focus on the right fields.
- The chart, the round tables and the full record. Page tests read these back, and compare them with answers worked out by hand. The chart's bars are also compared with who a vote would find in the room.
- Blank entries and repeated names, with every space and invisible mark in Unicode. Names are tried with all of its punctuation too, for counting twice, signing twice and getting round an interest.
- That the forms store what's typed, and raise a doubt for what they turn down. Dates and times are typed key by key in Chromium, and the page is reloaded partway through. If the browser crashes while a date, a time or a number is being typed, the last value that was saved stands, with no doubt. That may be one that the typing only passed through.
- That a click or a tap straight after typing isn't lost. In Chromium, every box is left by a press, and no control may move while the button is down. Touch is emulated, and no real phone has been tried.
- That an unreadable text stays on offer, through generated runs of damage, changes and reloads in two tabs.
- Saving, files, Undo, two tabs at once and a phone's width.

Printing was tried in Chromium, and not on paper. No screen reader has been tried. That the open tab stands out was judged from pictures.

## The code

In `site/src`, `rules/` has the types, the claims and the wording, with no state or views. `desk.stet` has the state, `screens/` has the tabs, and `parts/` has what they share. `saved/` records the layout of saved meetings, so that a later change can't lose them.

The page uses Stet's look, data tables, sortable list, undo, file button, icons, tabs, menus, dialog, toasts, tooltips and shortcuts. It leaves out these:

- The data table's `grid`, because a doubt has to link to a field that's always there, and a grid draws one only for the cell that's being edited.
- `combobox`, because a plain select is enough for a board of trustees, and each interest needs a description beside it, which a MultiSelect's chip doesn't have.
- `avatar`, because the chairs are part of an SVG drawing, and are coloured by vote and not by name.
