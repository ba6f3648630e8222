// Parts aren't kept in a catalog. They're suggested from earlier quotes, which helps everyone to
// spell a part the same way, so that its prices can be compared.
import text_search
import server/backend { User }
import ../share/pricing { Line }
import ./access
import ./state { State }

const max_suggestions = 8

// Gives the line on which each matching part was last quoted.
export query suggest(user: User, db: State, typed: Text) -> List<Line> {
  if typed.is_blank() { return [] }
  var latest = Map<Text, (Moment, Line)>()
  for id in access.project_ids(db, user) {
    saved = access.project(db, user, id)
    for _, quote in saved.sale.quotes {
      for line in quote.offer.lines {
        key = pricing.part_key(line.part)
        if latest.get(key) is some((at, _)) and at > quote.priced_at { continue }
        latest[key] = (quote.priced_at, line)
      }
    }
  }

  wanted = text_search.fold(typed.trim())
  matching = latest
    .map((_, (_, line)) => line)
    .filter(line => text_search.fold("{line.part} {line.description}").contains(wanted))
  matching.sorted_by(line => pricing.part_key(line.part)).first_items(max_suggestions).list()
}
