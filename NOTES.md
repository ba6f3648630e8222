# Notes

## Open questions about the spec
None.

## Rules that always hold
Who may do what:
- A visitor sees nothing of the book, and nobody joins without an invitation.
- An estimator sees every project, quote and contractor, including the prices that rivals were given. They add and edit those, issue and undo addenda, log calls, merge duplicate projects, name a winner, and record an order or that none came.
- An estimator can't change whose name a win or an order shows under. So they can't rename a contractor who is the winner on any project, even one that has since been ordered or closed.
- An estimator can't turn an ordered project into another job. So they can't change its name, address or bid date.
- A sales manager also sees the forecast and the price check, takes back a decision, renames a winner, corrects an ordered job, and invites or disables estimators.
- An admin also gives out roles.

The book:
- A project adds just one quote to the low end of the forecast, and just one to the high end.
- A project has at most one order. Nobody can record another over it, and only a sales manager can cancel it.
- A job that has its order never takes another, even under a second project. Two projects are the same job if they have the same name, address and bid date.
- An order is always for the winner's quote.
- Naming a winner closes all the rival quotes together.
- Once a winner is named, nobody can mark a rival won, however old their screen is, unless a sales manager first reopens the bidding.
- A project that was closed with no order stays closed, unless a sales manager takes that back.
- A decision is refused if the project's quotes or outcome have changed since its screen was shown. So is an undo, and so is an addendum if they've changed since its totals were.
- An addendum is saved for all of a project's open quotes or for none, and leaves them all with the same unit price for each part that it priced.
- Nobody saves a new quote that was begun before an addendum or an undo on its project without first being told of it.
- A quote that an undo revises has exactly the lines that it had just before that addendum.
- An undo is saved whole or not at all, and no addendum is undone twice.
- Every revision, by hand, by addendum or by undo, keeps the one that it replaces. A revision that has been kept is never changed or lost.
- A printed quote shows nothing of rivals, nor the reason for an addendum or an undo.
- A quote never changes while it's closed, or by the naming of a winner. A withdrawn one can't be repriced. Either may be marked as having missed an addendum.
- Projects, quotes and contractors are never deleted. A quote is on just one project, even after a move or a merge.
- A contractor has at most one quote on a project, so an alternate is a revision of it.
- After a merge, everyone who was bidding on either project is still counted and chased.
- A project is on the follow-up list once, with one person to chase it. Once it has a winner, only that contractor is listed.
- Disabling someone never leaves a project under way with a chaser who can't sign in.
- Every change to a project is in its history, under the name of whoever made it, and the history is never rewritten.

The page:
- The form for a new quote never names a quote that its lines didn't come from.
- Every item in the main menu opens its screen.

## Other rules
- Lists and reports aren't paged by the server.
- Amounts are in US dollars. A quote has 1 to 200 parts, each listed once, and comes to at most a billion.
- Quotes are numbered from Q-1001. Anyone can open and print a quote's earlier revisions, which are marked "Superseded". They go with a quote that's moved or merged, and are never counted, compared or chased. One that an earlier release replaced is shown as not kept.
- An addendum needs an open quote. It has a reason of up to 1,000 characters, as a take-back does, and 1 to 200 changes:
  - Reprice: quotes that have the part take the price, and keep their quantities.
  - Add: the part becomes the last line. A quote that already has it takes only the price.
  - Remove: the part leaves the quotes that have it.
  - Substitute: the line keeps its quantity and place. If a quote has both parts, the quantities are added on the new part's line. Every line for the new part takes the description and price, even on a quote that never had the old one.
- An addendum is refused if it names a part twice, counting both parts of a substitution, if it reprices, removes or replaces a part that's on no open quote, or if it changes no open quote. It's also refused if an open quote would end up outside the limits, and the first such contractor is named.
- Each quote that an addendum changes gets one revision, priced by whoever issued it, and keeps its terms. Call dates stay.
- Addenda are numbered from 1 in each project, and a merge doesn't renumber them. Each adds one history entry, with its number, reason and changes, and the total of each open quote, changed or not.
- Anyone can undo a project's highest-numbered addendum, once, with a reason as for an addendum. Its number isn't used again, and the one before it can't then be undone. Nor can one that an earlier release issued.
- An undo gives each quote that the addendum changed one revision, priced by whoever undid it, with its old lines in their old order. Other quotes, terms, call dates and marks stay. It adds one history entry, with the number, the reason and the total of each open quote, changed or not.
- An undo is refused if a quote that the addendum changed has been revised since, by hand or while it was on another project, and the first such contractor is named. Otherwise it's refused while such a quote is withdrawn, closed or on another project, and that contractor is named.
- If an addendum was issued or undone after a new quote's form was begun, the next press saves nothing, and says which was the latest. That includes a blank form and a draft. The press after it saves the quote as it's then typed, unmarked, unless there has been another. No other change by a colleague stops it, and any other refusal comes first.
- A withdrawn or closed quote that an addendum would have changed shows "Missed an addendum" whenever it's open again, even after a move or a merge. It still counts, and can win. The mark isn't printed.
- That mark stays, even through a later addendum or an undo, until someone revises the quote by hand or confirms that they've checked it. Saving a quote unchanged isn't a revision. Confirming goes in the history and makes no revision, but otherwise counts as a decision, and as a change to the project's quotes.
- A copy of a marked quote isn't marked. The form for the new quote names the one that it copied, by its contractor's present name, however its draft is reached, and says if that has moved to another project. It warns if that one had missed an addendum when it was copied, or has missed one since, even if it's still withdrawn, has moved, or has had its mark cleared.
- A draft that an earlier release kept names no quote, and its first press is stopped if the project has had any addendum.
- A quote that's moved or merged into a project isn't marked for that project's earlier addenda.
- Quotes are added, withdrawn, restored and moved only while a project is out to bid. The winner's can be revised until they order or the project is closed.
- A withdrawn quote isn't counted, chased or compared.
- A project's low end is its lowest open quote, and not zero. The range is what the work is worth if we get it, and isn't weighted by the odds.
- Prices are unequal if the same part has different unit prices, whatever the quantities. An unequal price gets a warning, and can still be saved.
- Part numbers, names and addresses are matched without regard to case, extra spaces, the kind of space or hyphen, or characters that don't show. FD-150, FD 150 and FD150 are three parts.
- The price check covers a project until it's ordered or closed.
- An order may be for more or less than the quote. It takes the project out of the forecast range.
- A manager takes back one decision at a time, the latest first, and has to say why. That's how a wrong winner is mended.
- A dialog for a decision can't be saved while the project has a different outcome from the one that it was opened for.
- Whoever adds a project chases it, and the first call is due on bid day. A call that's on bid day moves with that day whenever the project has no winner, even while it's closed, and any other call stays. Anyone can reschedule a call or hand it over.
- Disabling someone passes all their projects that are under way to whoever disabled them, who is told how many. Call dates stay, and each history records the handover. One that's over stays as it is, and if it's brought back while they're disabled, it passes to the manager who does that. Enabling them hands nothing back. One that an earlier release left with a disabled person stays so until it's handed over.
- Every change of a contractor's name, even of its case, goes in the history of each project where they have a quote, with the old name and the new. That includes a withdrawn or closed quote. A change to their other details adds no history.
- Neither a handover nor a change of name makes a colleague's screen too old to decide from.
- A call that someone schedules is for today or up to a year ahead, and an order isn't dated in the future. Bids may be due in the past, or up to 730 days ahead. That's checked when a project is added or its bid date is changed, so one that's saved with a far date can still be edited. The server accepts a date that's allowed in any time zone.
- Two contractors can't have the same name. A project can't be given the name and address of another that's still under way. Nor can one that was ordered or closed be brought back while there's such another.
- An add, an edit or a take-back is refused if it would newly make an ordered project the same job as another that's under way or ordered. If such a pair is already saved, either can be corrected, the ordered one by a manager, and until then the job takes no further order.
- With another bid date there's only a warning. Before they're saved, the dialogs for an add, an edit and any take-back give the name and bid date of each other project that has that name and address and its order. A project is never warned of itself.
- Any change to an ordered project's name, address or bid date, even of case, takes a manager, and the history gives all three as they were. Anyone can edit its other details.
- Merging closes the duplicate and moves its quotes. A contractor who was quoted on both keeps the quote on the project that stays, which also takes the earlier call date. If that quote is withdrawn and their other isn't, the merge is refused until someone settles which is right. Both projects have to be out to bid. Otherwise the duplicate can be closed with no order.
- Reopening a merged project moves no quotes. Until someone moves them back, they count in the other project's range, and a winner there closes them.
- A project that's out to bid can be closed as a duplicate without a merge. Its own bidders are then no longer counted or chased, so the dialog suggests a merge.
