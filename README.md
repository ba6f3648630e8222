# Quote Book: one job, five bidders

A manufacturer's quote book. Contractors who bid on the same building are grouped under one project, so the possible sale is counted and chased once.

- **Estimators** add a project and quote each contractor, starting from a copy of a rival's quote. When the plans change, one addendum reprices, adds, removes or substitutes parts on every open quote, after showing the new totals. If the latest one was a slip, they can undo it. Each earlier revision can still be opened and printed, and a quote that missed an addendum is marked. A new quote that was begun before an addendum or an undo is stopped once, so that its parts and prices get checked. They log calls, name the winner, and record the order or that none came. The book points out a building that's already in it, even one that has been ordered or closed, and can merge a duplicate. An edit or a take-back warns if the building has its order under another project.
- **Sales managers** also get a forecast of each project's lowest and highest value, and a list of the unequal prices that rivals were given. They can take back a wrong decision, rename a contractor who has won, correct an ordered project's name, address or bid date, and invite estimators or disable them. Whoever disables someone takes over their projects that are under way.
- **Admins** also give out roles. Any admin can demote or disable another.

An addendum can't be undone once a quote that it changed has been revised, or while such a quote is withdrawn, closed or on another project. Nor can one that was issued before the book could undo addenda, since that release didn't record which quotes it changed.

A quote that's moved or merged into a project isn't marked for that project's earlier addenda. Nor is a copy of a marked quote, though its form warns if the one it copies had missed an addendum, or has missed one since.

## Starting it
You need Stet, and Node 22.15 or later.

    ADMIN_EMAIL=you@example.com ADMIN_PASSWORD=a-long-password stet run --watch

Sign in at http://127.0.0.1:8081, and invite your colleagues from People. Nobody can join by themselves. With no mail settings, each invitation is printed in the terminal.

    stet prove --thorough             # proves the claims
    stet test --thorough --scripts    # runs the tests, and tries the built server
    stet accept                       # records the saved types, after they change

## What's proved
These proofs are about the server. They say what's true whenever it saves a change or sends a reply, and they take Stet's word for its store and its sign-in. That it accepts a valid request is only tested, and so is all that the page does. "A manager" includes an admin, and a project is "under way" until it's ordered or closed.

Three things are only tested, wherever a rule below rests on them: which part numbers count as the same, which projects count as the same building or job, and what a history entry says.

For every change, even by code that's added later (src/state.stet and src/rules/):
- A winner stays the winner of their project until a manager reopens the bidding. Nobody can switch straight to a rival, or leave a winner whose quote is missing or withdrawn.
- Only a manager can rename a contractor who is the winner on any project, even one that's ordered or closed.
- Renaming any contractor adds to the history of each project where they have a quote. That other projects get no entry, and that no screen goes out of date, are only tested.
- An order is never replaced by another, and only a manager can cancel it.
- Only a manager can bring back a project that was closed with no order, and only to the stage that it was at. That doesn't bring back the quotes that a merge moved, and anyone can still enter the job again as a new project.
- A job that has its order can't take another under a second project. Nor can an add, an edit or a take-back make an ordered project the same job as another that's under way or ordered. That such a pair from an earlier release can be corrected is only tested.
- Only a manager can change the name, address or bid date of an ordered project.
- Naming a winner, recording an order or a loss, and taking one back leave every quote as it was. Only closing a project as a duplicate may move some to another.
- Once the bidding is over, no quote is added or removed, and only the winner's can be revised, while their order is awaited. A withdrawn quote can't be revised either.
- A closed or withdrawn quote may still be marked as having missed an addendum, while its project is under way. It can't lose that mark until it's open.
- Changing a quote's lines, its terms, or who priced it and when always makes a new revision, and the old one is kept as it was, for good. Finding a quote's earlier revisions, even after a move or a merge, is only tested.
- No addendum is undone twice, or once a later one has been issued, and its number isn't used again.
- An undo gives every quote that the addendum changed exactly the lines that it had just before, in their order, and leaves the project's other quotes as they were. It's refused if one of the changed quotes has been revised since.
- No project, contractor or quote is ever deleted. A quote that leaves a project arrives on just one other, as it was, and is never on both.
- A project's next call is never put off to more than 730 days ahead, give or take a time zone.
- When a project's bid date changes, a call that was on bid day moves with it if there's no winner, even on a closed project. Any other call stays.
- A project has a version number, which tells an old screen from a fresh one. It goes up whenever the project's quotes or outcome change, and never goes down.
- Every change to a project adds to its history, in the name of whoever made it, and no entry is ever changed.

These rules are also checked as each change is saved. What an earlier release saved may not meet them. Of that, the server only checks, as it starts, that each winner has a quote that isn't withdrawn.

For decisions (src/decisions.stet, src/duplicates.stet, src/quotes.stet and src/sale.stet):
- A decision that comes with an old version of the project is refused, even if the bidding has been reopened since. That the page sends the version that it showed is only tested.
  - This covers naming a winner, recording an order or a loss, taking one back, issuing or undoing an addendum, confirming a marked quote, and withdrawing, restoring, moving or merging. A move or a merge only checks the project that the quotes leave.
  - It doesn't cover adding or revising a quote, which don't send that version.
- A winner can only be named while the project is out to bid and that contractor is bidding, which leaves theirs as the only open quote. An order can only be recorded while one is awaited. The winner or the order that's saved is the one that was sent.
- A moved quote ends up on the project that was chosen.
- A merge closes the duplicate, and leaves each of its contractors with a quote on the project that stays. The open quotes there are then for just the contractors who were bidding on either.

For an addendum (src/addenda.stet, src/addendum.stet and src/quotes.stet):
- It's applied to every quote that's open on the project when it's saved.
- On those open quotes, each line for a part that it priced has that price. The rest of what it does to the lines, such as adding, removing or substituting a part, is only tested.
- An open quote gets one revision if its lines change, and otherwise stays as it was. It keeps its terms, and any mark.
- A withdrawn or closed quote is marked if its lines would have changed, and is otherwise left alone.
- It takes the project's next number, adds one entry to its history, and leaves the outcome and the call date as they were.
- Confirming a marked quote clears the mark, and changes nothing else about that quote. That a revision by hand clears it too is only tested.

For a new quote (src/quotes.stet):
- It's refused unless it comes with the number of the project's latest addendum, and rightly says whether that has been undone. That the form sends what it began with, until it has told its writer of a later one, is only tested.
- It's saved with the lines and terms that were sent, and isn't marked.

For an undo (src/undoing.stet):
- It undoes the addendum whose number was sent. Each quote that the addendum changed gets one revision, priced by whoever undid it, and keeps its terms and any mark. No quote is added or removed.
- It adds one entry to the project's history, and leaves the outcome and the call date as they were.

For someone who leaves (src/people.stet):
- Disabling them passes each of their projects that's under way to whoever did it, with an entry in its history, and changes nothing else about any project. Enabling them changes no project. No other code disables an account. The count that's shown is only tested, and so is that nobody can disable themselves.

For the lists and reports:
- **Follow-ups** has a project once if it has an open quote, and otherwise not at all. Its contacts are the contractors whose quotes are open, once each, so with a winner that's the winner alone (src/follow_ups.stet).
- **A project's range** has one open quote at each end, and no open quote outside it. With a winner both ends are theirs, and an ordered or closed project has no range. A quote's total is its quantities times its prices (src/valuation.stet and src/quote.stet).
- **The forecast** has one row for each project with a range. That range is added once to the total, and to just the month that its order is expected in. The months add up to the total, and the figure "with a winner" adds up just the projects whose order is awaited. Each order is listed once, as it was recorded, and its project has no row (src/forecast.stet).
- **The price check** has a project once if it's under way and two quotes that aren't withdrawn differ on a part's price, and otherwise not at all (src/price_check.stet). Which parts are shown under a project is only tested.
- **The warning of a building's order** is given just the other projects that have that name and address and an order (src/duplicates.stet). That the dialogs for an edit and a take-back show them, with their names and bid dates, is only tested.
- Only a manager gets the forecast or the price check. That doesn't hide their figures, since every estimator sees each project's range and prices.

The saved types have room for only one winner and one order in a project, and one quote for each contractor. The compiler checks that a saved project or revision is only opened for a signed-in user, or by the rules above.

## What's only tested
Everything else, which includes:
- All that the page shows, including its sum of this year's orders, and the guess that two projects are one building.
- That a revision by hand is saved as it was typed, and doesn't overwrite a colleague's.
- That the form for a new quote names the quote that it copied, and warns when that has missed an addendum, however its draft is reached (src/new_quotes.tests).
- That every item in the main menu opens its screen.
- In the lists and reports, the names, the order of the rows, the follow-ups' amounts and dates, and the forecast's count of quotes, their plain sum and its marks for unequal prices. Also the count of calls that are due.
- That two projects under way can't have the same name and address, which names count as the same, and the other limits on dates and on a quote's size.
- What a visitor can learn, and who may change an account. That only a manager can set someone else's name is checked on every save, and so is that no two contractors have names that differ only in case.
- That a leaver's project passes to the manager who brings it back. That no project is handed or brought back to someone who is disabled is checked on every save.
- Which addenda are refused, and that the totals which are shown first are the ones that are saved.
- That an undo needs a reason, and what its refusals say.
- That a dialog can't be saved for an outcome or an addendum that it wasn't opened for.
- Colleagues acting at once, lost replies, crashes and restarts.
- That each rule refuses a bad change (src/state.tests).
- That the server agrees with a plain model of the spec (src/book.tests). In its stories an estimator and a manager quote, issue and undo addenda, call, decide, edit, rename, move and merge across three projects, from fresh screens and old ones, while a colleague is disabled and enabled.

The lists and reports read the whole book each time, one project at a time, and test/large_book.py tries every query on a book of about 300 MB. With 3,000 open projects of five ten-part quotes each, the slowest took the server a fifth of a second. A reply isn't paged, and has to fit in a request's 256 MB. The largest that was tried is a price check with 120,000 unequal parts.

An addendum is one change, and has to fit in those 256 MB too. With 200 changes and 200 bidders, and every line as long as is allowed, showing and saving it took 2 seconds. With 400 such bidders it was refused, and nothing was saved. An undo has the same limit, and with 375 such bidders it took 2 seconds. Earlier revisions are in a table of their own, which no list or report reads, but they stay in the server's memory like the rest of the book.

Disabling someone saves all their projects in one change, so it has no limit on memory but the server's. Passing on the whole 300 MB book took 3 seconds, and the server's memory rose to 1.3 GB.

## Finding your way
Start with src/sale.stet, which is the heart of it, and then src/state.stet and src/access.stet. A singular file such as quote.stet has saved types, and a plural one such as quotes.stet has what the page calls. The page starts in site/src/app.stet, and share/ has what both sides use. To look at the screens with realistic data, call `sample_book.load()` in `stet eval src/main.stet`.

The page uses Stet's look, data tables, dialogs, menus, tabs, toasts and comboboxes. It leaves out the data table's grid for a quote's lines and an addendum's changes, since each is one form, which is kept as a draft and saved whole. It has no shortcuts or tooltips, since there are few commands and no hidden figures.

## Putting it online
Stet's pages are experimental, and `stet doc KNOWN.pages` lists their known bugs.

For a hosting service, run `stet release --verify --target x86_64-linux-gnu` and then `stet deploy docker`, which adds a Dockerfile and out/backup. Ship everything in out/, and give it these settings. `stet doc DEPLOY BACKUPS` has the rest.
- HOST=0.0.0.0 serves other machines, and PORT is 8080 by default. HOSTS lists the names that people call it by, separated by commas, such as notes.example.com or a router's nas.lan or nas.fritz.box. The server refuses any other, apart from an address or a local name such as localhost.
- STET_BEHIND_PROXY=https says that a proxy in front of it handles TLS. With no proxy, as on a local network, set it to `none`. Passwords and cookies then travel unencrypted.
- DATA is the folder that it saves in, which has to be on a disk that lasts. After the first start, set DATA_THERE=1, so that it won't start empty if that disk is missing. Back it up with `out/backup --from FOLDER --to NEW_FOLDER`, and never with cp.
- ADMIN_EMAIL and ADMIN_PASSWORD add an admin. Use an address that's yours, since its mail can reset the password. If no admin can sign in, a new address adds another.
- SMTP is the mail relay's HOST:PORT, and SMTP_LOGIN is user:password@HOST if it needs a login. MAIL_FROM is the sender's address, and SITE_URL is where a mail's links lead.
