# Reviews

## 2027-01-08, of d406db3
Two bugs, both in the form for a new quote. None was found in the server.

### What was tried
- The built server: every export as a stranger, 40 races of three winners and three undos, an undo repeated across a restart, eight kills during addenda and undos, odd names, and dates from the year 0 to 9999.
- Scenes: estimators and managers reaching above their role, an old screen after the bidding was reopened, oddly typed prices, lost replies, and forms and drafts left open across an addendum or an undo.
- Chromium, with five quotes of 200 parts: they print whole, and the editor takes about 0.4 s for each key.

### Bugs
Both were seen in scenes, and in Chromium against the built server. Each starts with Tower out to bid, and Dunmore listed as a contractor:
- Apex: 10 FD-1 at $100 and 4 LV-2 at $50.
- Brandt: 12 FD-1 at $110 and 4 LV-2 at $50.
- Crest: 8 fd-1 at $90.

**1. A new quote that's begun before an addendum is saved with the old parts, and nobody is warned.**
- Input: Bob presses "Add a quote", which copies Apex's, and picks Dunmore. Ann issues an addendum that removes LV-2 and adds 5 GR-4 at $20. Some seconds later, Bob presses "Save quote".
- Right answer: Bob is told that his copy is from before the addendum, or else the quote is marked. README.md says that a quote that missed an addendum is marked, and the owner asked for a warning on a copy of one. The form for a revision does stop him, in the same situation.
- What it did: it saved at the first press. Dunmore has 10 FD-1 and 4 LV-2, at $1,200, while Apex has 10 FD-1 and 5 GR-4, at $1,100. There's no mark, and neither part gets a warning, since no rival has another price for it.
- An undo is missed in the same way. Ann substitutes LV-2 at $70 for FD-1, Bob opens the form, and she undoes it. Dunmore is saved with the slip, 14 LV-2, and only the price gets a warning.
- So is a mark. Bob opens "Copy for a rival" on Brandt's withdrawn quote, and an addendum then marks it. NOTES.md says that the form warns "even if that one is still withdrawn", but it doesn't until it's reloaded.

**2. A draft of a marked quote's copy comes back with no warning, and is called a copy of another quote.**
- Input: Brandt is withdrawn, an addendum adds 5 GR-4 at $20, and Brandt is restored, and so is marked. Bob chooses "Copy for a rival" on Brandt, types 13 for the first quantity, and goes back to the project. He presses "Add a quote" and then "Continue here", picks Dunmore, and saves.
- Right answer: the form holds Brandt's lines again, so it says so, and warns that they missed an addendum. The ticket and NOTES.md both require that warning, and it's the only one, since a copy isn't marked.
- What it did: the form showed Brandt's lines under "The parts, prices and terms start as a copy of the quote for Apex", with no word of the addendum. Dunmore was saved with 13 FD-1 at $110, 4 LV-2 and no GR-4, at $1,630, unmarked.

### For the owner to decide
The program does these by its own rules, but each was tried and could hurt someone.
- **A merge can lose an addendum.** Apex is quoted on both Tower and its duplicate, and an addendum on the duplicate reprices FD-1 to $50. After the merge, Brandt and Crest have $50, while Apex keeps Tower's quote at $100, unmarked. Should it be marked, or the merge warn?
- **An undo skips a quote that was brought into line by hand.** Brandt is withdrawn while an addendum removes LV-2, and is then restored and revised to match. The undo gives Apex its LV-2 back, and leaves Brandt without it, unmarked. A copy that was added after the slip keeps it too. Should the undo name such quotes?
- **Naming a winner blocks an undo.** After a mistaken substitution, Apex is named the winner. The undo is refused because Brandt's quote has closed, so Apex's keeps the slip until it's retyped or a manager reopens the bidding. This is the open question in NOTES.md.
- **An estimator can get round a winner without a manager.** Ann names Apex, closes Tower with no order, enters it again with the same name, address and bid date, and names Brandt. Brandt's order is accepted, and the list of contractors gives both a win. Should entering the same job again take a manager?
- **An order can't be corrected while its building is out to bid again.** With a second Tower under way, with another bid date, a manager can't cancel the first one's order to mend its amount. They have to close or rename the new project first. Should another bid date be enough?

## 2027-01-08, a second review, of 6dc4ceb
Four bugs, and none loses data or gives a wrong total. This looked where the first review didn't, and the code is the same, so that one's two bugs are still open.

### What was tried
- Chromium, against the built server: the links on every screen, dialogs left open while a colleague acts, printing with wide lines or a notice showing, two people on one browser, four time zones and languages, and odd phone numbers and addresses of screens.
- The built server: a book saved by d83e6ca and then upgraded, data files cut short, a second server on the same data, the largest revision, and invitations, reset links and sessions after a change of role or a disabling.
- Scenes: a lost reply to a logged call, and random steps, which found bug 1. In a scratch copy without that link or the sign-out, six more walks of up to 400 steps found nothing.
- 3,000 open projects in Chromium: Projects and Forecast open in 0.4 s, and Follow-ups in 6 s. The price check takes 15 s if every project is on it.

### Bugs
Each was seen in Chromium, against the built server.

**1. "Projects" in the main menu doesn't work, and panics.**
- Input: sign in as anyone, open Follow-ups, and click "Projects". It's the same on every screen.
- Right answer: the list of projects opens, as the other items open their screens.
- What it did: the screen stayed as it was, and the page threw "this link has data that doesn't fit in its address, such as an empty part of its path". The Tab key skips the item too. In a scene, `tab.click("Projects")` panics. The "Quote Book" logo does still lead to the list.

**2. If bid day is moved while a project is closed, the first call stays on the old day.**
- Input: on Jan 8, Tower has quotes, bids due on Mar 9, and no call logged or rescheduled. Ann closes it as "canceled or shelved". The job comes back, so she changes its bid date to Jan 8, and Meg reopens it.
- Right answer: the call is due today. NOTES.md says that "the first call is due on bid day, even if that day is moved".
- What it did: it showed "Bids due Jan 8, 2027" and "ann to ask who won, on Mar 9, 2027". Ann had no call due, so nothing would prompt her for two months. Moving the bid date again, now that the project was open, still left the call on Mar 9.

**3. An edit or a take-back gives no warning that the building already has its order.**
- Input: Mill School, 40 Mill Road, with bids due on Jan 6, has Apex's order for $1,200. Another project, "Name to come", has bids due on Jan 7 and a $1,200 quote for Apex. Ann edits it to Mill School, 40 Mill Road.
- Right answer: it's saved, but with a warning, as when she adds that name and address. Of "an add, an edit or a take-back", NOTES.md says "With another bid date there's only a warning". README.md says that the book points out a building that's already in it.
- What it did: it said nothing, before or after the save. The forecast then had Mill School both as an order and as an open project. Meg got no warning either, when she reopened a closed Mill School with bids due on Dec 30.

**4. A notice about other work is printed on a contractor's quote.**
- Input: Ann revises Brandt's quote, presses "Save revision" while she's offline, and closes the tab. Back online, she opens Apex's quote in the same browser, to print it.
- Right answer: the print has only the quote, since it goes to the customer. The menu and the page's other notices are left off.
- What it did: with print styles on, Apex's total was followed by "Something that you sent earlier wasn't saved. See it". That names no rival or price.

### For the owner to decide
The program does these by its own rules, but each was tried and could hurt someone.
- **A merged duplicate can be entered again, and take a second order.** East Tower is merged into Riverside Hospital, which is then ordered. East Tower is added again with the same bid date, and its order is accepted too. The warning lists the old East Tower as "No order", and leaves out Riverside Hospital. Should a merged name lead to the project that stayed?
- **Curly and straight quotation marks don't match.** Apex has `FD-12"` at $100, and Brandt has `FD-12”` at $110, as it might be pasted from a document. An addendum reprices only Apex's, and the price check lists nothing. `St. Mary's` and `St. Mary’s` can both be under way, too. Should these match, as the kinds of hyphen do?
- **A merge leaves details behind.** Only the duplicate had an address, a date for the order and a logged call. The project that stayed got none of them, so it had no month in the forecast, and no last call on its card. Should a merge fill in what's blank?
- **A superseded revision is printed under today's names.** After Brandt's quote is moved from Tower to Depot, and Brandt is renamed York, its original prints as for York, on Depot, with its old date. Should it show the names that the contractor was given?
- **An undo can leave a missed addendum unmarked.** Brandt is marked for missing addendum 1, which added GR-4. Addendum 2 adds GR-4 for everyone, and Ann confirms that she has checked Brandt's. Undoing 2 leaves Brandt alone without GR-4, and unmarked. Should the mark come back?
- **A revision isn't stopped by an addendum that left its quote alone.** Bob is adding LV-2 to Crest's quote while Ann's addendum removes LV-2 from the others. His saves at the first press, and only Crest has the part. Should he be told of the addendum?
- **An order's year can be mistyped.** An order dated Jan 7, 2017 was accepted for bids due on Jan 6, 2027. It then isn't in this year's orders, and only a manager can mend it. Should an order that's dated long before bid day get a warning?
