# Quote Book: one job, five bidders

A manufacturer's quote book. Contractors who bid on the same building are grouped under one project, so the possible sale is counted and chased once.

- **Estimators** add a project and quote each contractor, starting from a copy of a rival's quote. They log calls, name the winner, and record the order or that none came. The book points out a building that's already in it, and can merge a duplicate.
- **Sales managers** also get a forecast of each project's lowest and highest value, and a list of the unequal prices that rivals were given. They can take back a wrong decision, and invite estimators.
- **Admins** also give out roles. Any admin can demote or disable another.

## Starting it
You need Stet, and Node 22.15 or later.

    ADMIN_EMAIL=you@example.com ADMIN_PASSWORD=a-long-password stet run --watch

Sign in at http://127.0.0.1:8081, and invite your colleagues from People. Nobody can join by themselves. With no mail settings, each invitation is printed in the terminal.

    stet prove --thorough             # proves the claims
    stet test --thorough --scripts    # runs the tests, and tries the built server
    stet accept                       # records the saved types, after they change

## What's proved
For every mutation, including any that's added later (src/state.stet):
- Once a winner is named, they stay the winner until a manager reopens the bidding. No call can switch straight to a rival.
- An order is never replaced by another, and only a manager can cancel it.
- Once the bidding is over, no quote is added or removed. Only the winner's can change, and only while their order is awaited.
- Every change to a project adds to its history, in the name of whoever made it, and no entry is ever changed. What the entries say is only tested.

For the functions that decide:
- Naming a winner works exactly when the project is out to bid and that contractor is bidding, and it leaves theirs as the only open quote. Recording an order works exactly when one is awaited (src/sale.stet).
- Each end of a project's range is one open quote, with no open quote outside it. With a winner both ends are theirs, and an ordered or lost project has no range. Several projects' range is the sum of one end from each (src/valuation.stet). Adding up a quote's lines, and handing these functions the right projects, are only tested.
- A part is called unequal exactly when two of the prices that were gathered for it differ (share/comparison.stet). Gathering them is only tested.

The saved types have room for only one winner and one order in a project, and one quote for each contractor. The compiler checks that a saved project is only opened for a signed-in user, or by the rules. That a winner has a quote and hasn't withdrawn is checked on every save.

## What's only tested
Everything else, which includes:
- All that the page shows, the follow-up list, merging, and the guess that two projects are one building.
- That the reports, and reopening a lost project, are only for managers.
- That a decision is refused if the quotes have changed since it was seen. The tests also cover colleagues acting at once, lost replies, crashes and restarts.
- That each rule refuses a bad change (src/state.tests), and that the server agrees with a plain model of the spec (src/book.tests).

The lists and reports read the whole book each time. With 3,000 open projects of five quotes each, the slowest took the server half a second.

## Finding your way
Start with src/sale.stet, which is the heart of it, and then src/state.stet and src/access.stet. A singular file such as quote.stet has saved types, and a plural one such as quotes.stet has what the page calls. The page starts in site/src/app.stet, and share/ has what both sides use. To look at the screens with realistic data, call `sample_book.load()` in `stet eval src/main.stet`.

The page uses Stet's look, data tables, dialogs, menus, tabs, toasts and comboboxes. It leaves out the data table's grid for a quote's lines, since those are one form, which is kept as a draft and saved whole. It has no shortcuts or tooltips, since there are few commands and no hidden figures.

## Putting it online
Stet's pages are experimental, and `stet doc KNOWN.pages` lists their known bugs.

For a hosting service, run `stet release --verify --target x86_64-linux-gnu` and then `stet deploy docker`, which adds a Dockerfile and out/backup. Ship everything in out/, and give it these settings. `stet doc DEPLOY BACKUPS` has the rest.
- HOST=0.0.0.0 serves other machines, and PORT is 8080 by default. HOSTS lists the names that people call it by, separated by commas, such as notes.example.com or a router's nas.lan or nas.fritz.box. The server refuses any other, apart from an address or a local name such as localhost.
- STET_BEHIND_PROXY=https says that a proxy in front of it handles TLS. With no proxy, as on a local network, set it to `none`. Passwords and cookies then travel unencrypted.
- DATA is the folder that it saves in, which has to be on a disk that lasts. After the first start, set DATA_THERE=1, so that it won't start empty if that disk is missing. Back it up with `out/backup --from FOLDER --to NEW_FOLDER`, and never with cp.
- ADMIN_EMAIL and ADMIN_PASSWORD add an admin. Use an address that's yours, since its mail can reset the password. If no admin can sign in, a new address adds another.
- SMTP is the mail relay's HOST:PORT, and SMTP_LOGIN is user:password@HOST if it needs a login. MAIL_FROM is the sender's address, and SITE_URL is where a mail's links lead.
