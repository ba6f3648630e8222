# Quote Book: one job, five bidders

This is a quote book for a manufacturer's sales team. Several contractors who bid on one building often ask for prices on the same parts, but only one of them can win the job and order. The book groups their quotes under one project, so that the possible sale is counted and chased once.

- **Estimators** add projects, quote contractors, log calls, name the winner and record the order. When the plans change, they issue an *addendum*, which changes the parts or prices on all of a project's open quotes at once, and which they can undo. If a building was entered twice, they merge the two projects.
- **Sales managers** can also read the forecast and the price check, take back a wrong decision, and invite or disable estimators.
- **Admins** can also give out roles. Any admin can demote or disable another.

## Starting it
You need Stet, and Node 22.15 or later. Run this in the project's folder:

    ADMIN_EMAIL=you@example.com ADMIN_PASSWORD=a-long-password stet run --watch

Open http://127.0.0.1:8081, and sign in with that address and password. The book is saved in the folder data/. Nobody can join by themselves, so invite your colleagues from **People**. With no mail settings, each invitation is printed in the terminal.

## Your first job
This example starts from an empty book. As the admin, you can do all of it.

1. **Add the project.** Press **New project**, name it Tower, give today as the day that bids are due, and press **Add project**.
2. **Quote three contractors.** For each row below, press **Add a quote** and then **New contractor**, type the name, and press **Add contractor**. Fill in the line, and press **Save quote**. The second and third quotes start as a copy of the first, so type over its figures. The form warns that rivals were given another price, but lets you save.

   | Contractor | Part | Quantity | Unit price | Total |
   |-|-|-|-|-|
   | Apex | FD-1 | 10 | 100 | $1,000.00 |
   | Brandt | FD-1 | 12 | 110 | $1,320.00 |
   | Crest | FD-1 | 8 | 90 | $720.00 |

   The project now says "Worth $720.00 – $1,320.00".
3. **Read the forecast.** **Forecast** gives $720.00 as the lowest and $1,320.00 as the highest. It points out that adding up all three quotes would give $3,040.00, though they can only bring one order.
4. **Read the price check.** **Price check** shows that FD-1 was quoted at $90.00 to Crest, $100.00 to Apex and $110.00 to Brandt. That's a gap of $20.00, or 22.2%.
5. **See whom to call.** **Follow-ups** lists Tower once, with all three contractors.
6. **Name the winner.** Open Tower, press **Mark as winner** on Apex's card, and then press **Name the winner**. The other two quotes close. Both ends of the forecast are now $1,000.00, and **Follow-ups** lists only Apex.
7. **Record the order.** Open Tower, press **Record the order**, type PO-1 as the PO number, leave the amount at 1000.00, and press **Save order**. Both ends of the forecast drop to $0.00, this year's orders come to $1,000.00, and there's nobody left to call.

[NOTES.md](NOTES.md) has the rest of the rules.

## Known limits
- A notice about unsaved work can be printed under a quote.
- Curly and straight quotation marks don't match, so `FD-12"` and `FD-12”` are two parts. The same goes for names.
- A duplicate that was merged can be entered again, and can then take another order.
- A merge doesn't bring over the duplicate's details, such as its address. A contractor who was quoted on both keeps the quote on the project that stays, without the duplicate's addenda.
- An undo leaves a quote that was matched to the addendum by hand. Nor does it bring back a "Missed an addendum" mark that has been cleared.
- A superseded revision is printed under today's names for its contractor and its project.

The whole book is held in memory, and its lists aren't paged. With 3,000 open projects of five ten-part quotes each, the slowest list took the server a fifth of a second, but Chromium took 6 seconds to show the follow-ups, and 15 to show a price check with every project on it.

A request may use 256 MB. The largest possible addendum was saved for 200 bidders in 2 seconds, and for 400 it was refused. Disabling someone has no such limit, and handing over a 300 MB book took the server 3 seconds and 1.3 GB.

## What's proved
The proofs are about what the server saves and replies, and they take Stet's word for its store and its sign-in. Here a quote is *open* while it could still become the order, a project is *under way* until it's ordered or closed, and a manager may be an admin.

These rules hold for every change, even one by code that's added later. They're also checked as each change is saved, though what an earlier release saved may not meet them (src/state.stet and src/rules/).
- A winner stays the winner until a manager reopens the bidding, and always has a quote that isn't withdrawn.
- An order is never replaced. Only a manager can cancel one, or bring back a closed project.
- A job that has its order can't take another under a second project, or be counted again as one that's under way.
- Only a manager can rename a winner, or change an ordered project's name, address or bid date.
- No project, contractor or quote is ever deleted, and a quote that's moved arrives on just one project, as it was.
- A quote that's closed or withdrawn can't be revised. Changing another's lines or terms always makes a new revision, and the old one is kept for good.
- An addendum is undone at most once. The quotes that it changed then get back exactly their earlier lines, and no later revision is overwritten.
- No call is put off to more than 730 days ahead, give or take a time zone. A call on bid day moves with that day until there's a winner.
- A project's *version*, which tells an old screen from a fresh one, goes up whenever its quotes or its outcome change.
- Every change to a project, and every renaming of one of its contractors, adds to its history in the name of whoever did it. No entry is ever changed.

These are proved of what each request does:
- A decision that comes with an old version of its project is refused. That covers a winner, an order, a loss, a take-back, an addendum, an undo, a check of a marked quote, and withdrawing, restoring, moving or merging. A move or a merge only checks the project that the quotes leave.
- Naming a winner leaves theirs as the only open quote, and an order can only be recorded for that winner (src/sale.stet and src/decisions.stet).
- A merge closes the duplicate, and everyone who was bidding on either project is then bidding on the one that stays (src/duplicates.stet).
- An addendum is applied to every open quote, and leaves them all with its price for each part that it priced. It marks each other quote that it would have changed (src/addenda.stet).
- A new quote is saved as it was sent, and is refused if it doesn't name the project's latest addendum or undo (src/quotes.stet).
- Disabling someone passes their projects that are under way to whoever did it, and changes nothing else about any project (src/people.stet).

These are proved of the lists and reports:
- A project's range has one open quote at each end, and no open quote outside it (src/valuation.stet).
- The forecast adds each range once, its months add up to its total, and an ordered project is listed as an order and not as a range (src/forecast.stet).
- The follow-ups list a project once if it has an open quote, with just the contractors whose quotes are open (src/follow_ups.stet).
- The price check lists just the projects under way on which two quotes that aren't withdrawn differ on a part's price (src/price_check.stet).
- The warning of a building's order is given just the other ordered projects with that name and address (src/duplicates.stet).
- Only a manager gets the forecast or the price check, though any estimator can see each project's range and prices.

## What's only tested
Everything else is only tested, and these are the parts that matter most:
- All that the page shows and sends is only tested, including the example above (src/first_job.tests). So is that the server accepts a valid request.
- The proofs don't say which part numbers count as the same, which projects are the same building or job, or what a history entry says.
- They don't cover how an addendum adds, removes or substitutes a part, or that the totals which it shows first are the ones that are saved.
- They don't cover that a revision by hand is saved as typed without overwriting a colleague's, or that two projects under way can't share a name and address.
- In the lists and reports, they don't cover the names, the order of the rows, the follow-ups' amounts and dates, the parts under a project in the price check, or the forecast's sum of all quotes.
- Tests check what a visitor can learn and who may change an account, and try colleagues acting at once, lost replies, crashes and restarts.
- Tests also break each of the store's rules on purpose (src/state.tests), compare the server with a plain model (src/book.tests), and try every query on a 300 MB book (test/large_book.py).

## Working on it
    stet prove --thorough             # proves the claims
    stet test --thorough --scripts    # runs the tests, and tries the built server
    stet accept                       # records the saved types, after they change

Start with src/sale.stet, which is the heart of it, and then read src/state.stet and src/access.stet. A singular file such as quote.stet has saved types, and a plural one such as quotes.stet has what the page calls. The page starts in site/src/app.stet, share/ has what both sides use, and src/helpers/ has what the tests share. To look at the screens with realistic data, call `sample_book.load()` in `stet eval src/main.stet`.

The page uses Stet's look, data tables, dialogs, menus, tabs, toasts and comboboxes. It leaves out the data table's grid for a quote's lines and an addendum's changes, since each is one form, which is kept as a draft and saved whole. It has no shortcuts or tooltips, since there are few commands and no hidden figures.

## Putting it online
Stet's pages are experimental, and `stet doc KNOWN.pages` lists their known bugs.

For a hosting service, run `stet release --verify --target x86_64-linux-gnu` and then `stet deploy docker`, which adds a Dockerfile and out/backup. Ship everything in out/, and give it these settings. `stet doc DEPLOY BACKUPS` has the rest.
- HOST=0.0.0.0 serves other machines, and PORT is 8080 by default. HOSTS lists the names that people call it by, separated by commas, such as notes.example.com or a router's nas.lan or nas.fritz.box. The server refuses any other, apart from an address or a local name such as localhost.
- STET_BEHIND_PROXY=https says that a proxy in front of it handles TLS. With no proxy, as on a local network, set it to `none`. Passwords and cookies then travel unencrypted.
- DATA is the folder that it saves in, which has to be on a disk that lasts. After the first start, set DATA_THERE=1, so that it won't start empty if that disk is missing. Back it up with `out/backup --from FOLDER --to NEW_FOLDER`, and never with cp.
- ADMIN_EMAIL and ADMIN_PASSWORD add an admin. Use an address that's yours, since its mail can reset the password. If no admin can sign in, a new address adds another.
- SMTP is the mail relay's HOST:PORT, and SMTP_LOGIN is user:password@HOST if it needs a login. MAIL_FROM is the sender's address, and SITE_URL is where a mail's links lead.
