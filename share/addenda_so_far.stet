// How far a project's addenda have got. A new quote is sent with this, so that one which was begun
// before an addendum or an undo can be recognized.
import calls

// Only the latest addendum can be undone, and only once, so a project never has a value twice.
pub data AddendaSoFar { count: Int = 0, is_latest_undone: Bool = false }

pub const refusal_code = "addenda_changed"

// For a new quote whose writer hasn't been told that the addenda have got this far.
pub fn AddendaSoFar.refusal(self) -> calls.CallError {
  news: Text = "Addendum {@count} was {if @is_latest_undone { "undone" } else { "issued" }}"
  calls.invalid(
    "{news} after you began this quote, so nothing was saved. Check the parts and prices, and then save it again."
  ).with_code(refusal_code)
}
