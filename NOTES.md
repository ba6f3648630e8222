# Notes

## Open questions about the spec
None.

## Rules that always hold
Who may do what:
- A visitor sees nothing of the book, and nobody joins without an invitation.
- Every estimator sees and can work on every project, quote and contractor, including the prices that rivals were given.
- Only a sales manager sees the forecast and the price check, takes back a decision, or invites or disables an estimator. Only an admin gives out roles.
- Only a sales manager can change whose name a win or an order shows under, or which job was ordered. That covers renaming the winner of any project, even one that's over, and any change to an ordered project's name, address or bid date, even of case.

The book:
- A project adds just one quote to each end of the forecast. It's on the follow-up list once, with one person to chase it, and once it has a winner only that contractor is listed.
- Naming a winner closes all the rival quotes together. Nobody can then mark a rival won, however old their screen is, unless a manager first reopens the bidding.
- A job has at most one order, which is for the winner's quote. Two projects are the same job if they have the same name, address and bid date.
- An order stands, and a closed project stays closed, unless a manager takes that back.
- A decision or an undo is refused if the project's quotes or outcome have changed since its screen was shown, and an addendum is if they've changed since its totals were. No other change makes a screen too old.
- An addendum is saved for all of a project's open quotes or for none, and leaves them with the same unit price for each part that it priced.
- An undo is saved whole or not at all, at most once for an addendum, and gives each quote that it revises exactly the lines that it had just before.
- Nobody saves a new quote that was begun before an addendum or an undo on its project without first being told of it.
- Every revision keeps the one that it replaces, which is then never changed or lost.
- Naming a winner changes no quote. A closed quote never changes and a withdrawn one can't be repriced, though either may be marked as having missed an addendum.
- Projects, quotes and contractors are never deleted. A quote is on just one project, and a contractor has at most one there, so an alternate is a revision.
- After a merge, everyone who was bidding on either project is still counted and chased.
- Disabling someone never leaves a project under way with a chaser who can't sign in.
- Every change to a project is in its history, under the name of whoever made it, and the history is never rewritten.

The page:
- A printed quote shows nothing of rivals, nor the reason for an addendum or an undo.
- The form for a new quote never names a quote that its lines didn't come from.
- Every item in the main menu opens its screen.

## Other rules
Projects and contractors:
- Part numbers, names and addresses are matched without regard to case, extra spaces, the kind of space or hyphen, or characters that don't show. FD-150, FD 150 and FD150 are three parts.
- Two contractors can't have the same name. The history of a renaming, even of case, gives the old name and the new, and only goes to projects where they have a quote, open or not.
- A project can't be given the name and address of one that's under way, or be brought back while there's such another. "Add a project" points out the likeliest four that are under way, two that are over, and every order for that very building.
- An add, an edit or a take-back is refused if it would newly make an ordered project the same job as another that's under way or ordered. With another bid date its dialog only warns, with the name and bid date of each other ordered project for that building. When an ordered job is corrected, the history gives its name, address and bid date as they were.
- A merge needs both projects to be out to bid. It moves the duplicate's quotes, puts its notes in the other's history, and keeps the earlier call date. It's refused if a contractor is bidding on the duplicate but has withdrawn from the other. Reopening the duplicate moves no quotes back.
- A project can also be closed as a duplicate without a merge. Its bidders are then no longer counted or chased, so while it's out to bid the dialog suggests a merge.

Quotes:
- Quotes are numbered from Q-1001, and are in US dollars. Each has 1 to 200 parts, listed once each, and comes to at most a billion.
- Quotes are added, withdrawn, restored and moved only while a project is out to bid. A withdrawn one isn't counted, chased or compared. The winner's can be revised until the project is over.
- Saving a quote unchanged isn't a revision. Earlier revisions go wherever their quote does, can be opened and printed as "Superseded", and are never counted, compared or chased.
- A new quote starts as a copy of the one that was chosen, or else of the first that's open. However its draft is reached, the form names that quote by its contractor's present name, and says if it has moved. It warns if that quote was marked when it was copied or has missed an addendum since, even if it's withdrawn or its mark has been cleared.
- If an addendum was issued or undone after a new quote was begun, even as a blank form or a draft, the next press saves nothing and names the latest. The press after it saves, unless there has been another. Any other refusal comes first.
- A range's low end is the lowest open quote, and isn't weighted by the odds. Prices are unequal if one part has different unit prices, whatever the quantities.

Addenda:
- An addendum has a reason of up to 1,000 characters, as an undo and a take-back do, and 1 to 200 changes:
  - Reprice: quotes that have the part take the price, and keep their quantities.
  - Add: the part becomes the last line. A quote that already has it takes only the price.
  - Remove: the part leaves the quotes that have it.
  - Substitute: the line keeps its quantity and place. If a quote has both parts, the quantities are added on the new part's line. Every line for the new part takes the description and price, even on a quote that never had the old one.
- It's refused if it changes no open quote, if it names a part twice, counting both parts of a substitution, or if it reprices, removes or replaces a part that's on no open quote. It's also refused if an open quote would end up outside the limits, and the first such contractor is named.
- Addenda are numbered from 1 in each project, and a number is never used again. An addendum or an undo changes only lines, and gives each quote that it changes one revision, priced by whoever did it. It adds one history entry, with its number, its reason, an addendum's changes, and the total of every open quote.
- Only a project's highest-numbered addendum can be undone. That's refused if a quote that it changed has since been revised, on any project, or else while one is withdrawn, closed or on another project. The refusal names the first such contractor.
- A withdrawn or closed quote that an addendum would have changed is marked, and shows "Missed an addendum" whenever it's open, though not in print. It still counts, and can win. The mark stays until someone revises the quote by hand or confirms that they've checked it. Confirming counts as a decision and a change to the quotes, but makes no revision. A copy isn't marked, nor is a quote that comes to a project after its addenda.

Decisions and calls:
- An order may be for more or less than the quote, and isn't dated in the future.
- A manager takes back one decision at a time, the latest first. A dialog for a decision can't be saved while the project has a different outcome from the one that it was opened for.
- Whoever adds a project chases it, and the first call is due on bid day. Only a call on bid day moves with that day, which it does even while the project is closed. Anyone can reschedule a call, for today or up to a year ahead, or hand it over.
- A bid date that's being set may be in the past, or up to 730 days ahead. The server accepts any date that's allowed in some time zone.
- Whoever disables someone is told how many projects they've taken over, and each history records it. A leaver's project that's over passes to the manager who brings it back. Enabling someone hands nothing back.

What an earlier release saved:
- A revision that it replaced is shown as not kept, and an addendum that it didn't record the changes of can't be undone.
- If it saved one job twice, either project can be corrected, and until then the job takes no further order.
- A project that it left with a disabled person stays with them until it's handed over.
- A draft from before drafts kept their original names no quote, and its first press is stopped if the project has had any addendum.
