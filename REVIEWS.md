# Reviews

## 2027-01-08, of d406db3
Two bugs, both in the form for a new quote. None was found in the server.

### What was tried
- The built server: every export as a stranger, 40 races of three winners and three undos, an undo repeated across a restart, eight kills during addenda and undos, odd names, and dates from the year 0 to 9999.
- Scenes: estimators and managers reaching above their role, an old screen after the bidding was reopened, oddly typed prices, lost replies, and forms and drafts left open across an addendum or an undo.
- Chromium, with five quotes of 200 parts: they print whole, and the editor takes about 0.4 s for each key.

### Bugs
Both were seen in scenes, and in Chromium against the built server. Each starts with Tower out to bid, and Dunmore listed as a contractor:
- Apex: 10 FD-1 at $100 and 4 LV-2 at $50.
- Brandt: 12 FD-1 at $110 and 4 LV-2 at $50.
- Crest: 8 fd-1 at $90.

**1. A new quote that's begun before an addendum is saved with the old parts, and nobody is warned.**
- Input: Bob presses "Add a quote", which copies Apex's, and picks Dunmore. Ann issues an addendum that removes LV-2 and adds 5 GR-4 at $20. Some seconds later, Bob presses "Save quote".
- Right answer: Bob is told that his copy is from before the addendum, or else the quote is marked. README.md says that a quote that missed an addendum is marked, and the owner asked for a warning on a copy of one. The form for a revision does stop him, in the same situation.
- What it did: it saved at the first press. Dunmore has 10 FD-1 and 4 LV-2, at $1,200, while Apex has 10 FD-1 and 5 GR-4, at $1,100. There's no mark, and neither part gets a warning, since no rival has another price for it.
- An undo is missed in the same way. Ann substitutes LV-2 at $70 for FD-1, Bob opens the form, and she undoes it. Dunmore is saved with the slip, 14 LV-2, and only the price gets a warning.
- So is a mark. Bob opens "Copy for a rival" on Brandt's withdrawn quote, and an addendum then marks it. NOTES.md says that the form warns "even if that one is still withdrawn", but it doesn't until it's reloaded.

**2. A draft of a marked quote's copy comes back with no warning, and is called a copy of another quote.**
- Input: Brandt is withdrawn, an addendum adds 5 GR-4 at $20, and Brandt is restored, and so is marked. Bob chooses "Copy for a rival" on Brandt, types 13 for the first quantity, and goes back to the project. He presses "Add a quote" and then "Continue here", picks Dunmore, and saves.
- Right answer: the form holds Brandt's lines again, so it says so, and warns that they missed an addendum. The ticket and NOTES.md both require that warning, and it's the only one, since a copy isn't marked.
- What it did: the form showed Brandt's lines under "The parts, prices and terms start as a copy of the quote for Apex", with no word of the addendum. Dunmore was saved with 13 FD-1 at $110, 4 LV-2 and no GR-4, at $1,630, unmarked.

### For the owner to decide
The program does these by its own rules, but each was tried and could hurt someone.
- **A merge can lose an addendum.** Apex is quoted on both Tower and its duplicate, and an addendum on the duplicate reprices FD-1 to $50. After the merge, Brandt and Crest have $50, while Apex keeps Tower's quote at $100, unmarked. Should it be marked, or the merge warn?
- **An undo skips a quote that was brought into line by hand.** Brandt is withdrawn while an addendum removes LV-2, and is then restored and revised to match. The undo gives Apex its LV-2 back, and leaves Brandt without it, unmarked. A copy that was added after the slip keeps it too. Should the undo name such quotes?
- **Naming a winner blocks an undo.** After a mistaken substitution, Apex is named the winner. The undo is refused because Brandt's quote has closed, so Apex's keeps the slip until it's retyped or a manager reopens the bidding. This is the open question in NOTES.md.
- **An estimator can get round a winner without a manager.** Ann names Apex, closes Tower with no order, enters it again with the same name, address and bid date, and names Brandt. Brandt's order is accepted, and the list of contractors gives both a win. Should entering the same job again take a manager?
- **An order can't be corrected while its building is out to bid again.** With a second Tower under way, with another bid date, a manager can't cancel the first one's order to mend its amount. They have to close or rename the new project first. Should another bid date be enough?
