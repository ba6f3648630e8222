// Reading a quote's earlier revisions, which are what its contractor was told before.
import calls
import server/backend { User }
import ../share/pricing { Usd }
import ./access
import ./account
import ./quote { Offer }
import ./state { State }

// The total is none if the revision was replaced by a release that didn't keep it.
pub data ListedRevision { key revision: Int, label: Text, total: Usd? }

// What a quote's sheet shows of one revision.
pub data ShownRevision { label: Text, offer: Offer, total: Usd, priced_by: Text, priced_at: Moment }

// Gives the newest first.
export query list(user: User, db: State, id: Text, contractor_id: Text) -> List<ListedRevision> {
  saved = access.project(db, user, id)
  current = saved.sale.quotes.get(contractor_id) else return []
  var found = List<ListedRevision>()
  for revision in reverse 0..current.revision {
    kept = access.find_revision(db, user, current.number, revision)
    total = kept.map(it => pricing.total(it.offer.lines))
    found.push(ListedRevision { revision, label: current.label_at(revision), total })
  }

  found
}

export query one(
  user: User,
  db: State,
  id: Text,
  contractor_id: Text,
  revision: Int,
) -> ShownRevision {
  current = access.project(db, user, id).sale.quote(contractor_id)
  kept = access.find_revision(db, user, current.number, revision)
    else fail calls.not_found("No such earlier revision has been kept.")
  ShownRevision {
    label: current.label_at(revision),
    offer: kept.offer,
    total: pricing.total(kept.offer.lines),
    priced_by: account.name_of(db, kept.priced_by),
    priced_at: kept.priced_at,
  }
}
