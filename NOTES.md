# Notes

## Open questions about the spec
- **Is a project's lowest possible value zero, since we may lose it?** The spec says that each end of the range is one quote, so we take the lowest open quote. The range is what the work is worth if we get it, and isn't weighted by the odds.
- **May a contractor hold several quotes on one project, such as a base bid and an alternate?** We say no. Each has one, which can be revised.
- **What if the wrong winner is named?** The spec is silent. A sales manager can reopen the bidding, and has to say why.
- **Should estimators see the prices that were given to rivals?** We say yes, since they're the ones who can keep them equal. Only the reports on the whole book are kept for managers.

## Rules that always hold
Who may do what:
- A visitor sees nothing of the book, and nobody joins without an invitation.
- An estimator sees every project, quote and contractor. They add and edit those, log calls, merge duplicate projects, name a winner, and record an order or that none came.
- A sales manager also sees the forecast and the price check, takes back a decision, and invites or disables estimators.
- An admin also gives out roles.

The book:
- A project adds just one quote to the low end of the forecast, and just one to the high end.
- A project has at most one order. Nobody can record another over it, and only a sales manager can cancel it.
- An order is always for the winner's quote.
- Naming a winner closes all the rival quotes together.
- Once a winner is named, nobody can mark a rival won, however old their screen is, unless a sales manager first reopens the bidding.
- A closed quote never changes.
- A contractor has at most one quote on a project.
- A project is on the follow-up list once, with one person to chase it. Once it has a winner, only that contractor is listed.
- Every change to a project is in its history, under the name of whoever made it, and the history is never rewritten.

## Other rules
- Amounts are in US dollars.
