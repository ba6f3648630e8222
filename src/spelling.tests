// Two texts that read the same are the same, wherever the book compares what people have typed.
import unicode
import server/scenarios
import ./contractor { ContractorDetails }
import ./contractors
import ./duplicates
import ./helpers/actions { add_project, add_quote, contractor_id }
import ./helpers/users { invited }
import ./helpers/values { march, offer_of }
import ./main { play }
import ./price_check
import ./project { ProjectDetails }
import ./projects

// What a text picks up when it's pasted from a spreadsheet, a PDF or an email.
table Gap  | written: Str {
  plain    | " "
  doubled  | "  "
  tab      | "\t"
  no_break | "\u{a0}"
  narrow   | " \u{202f}"
}

table Dash | written: Str {
  plain    | "-"
  hyphen   | "\u{2010}"
  no_break | "\u{2011}"
  en       | "\u{2013}"
  minus    | "\u{2212}"
}

table Unseen  | written: Str {
  nothing     | ""
  zero_width  | "\u{200b}"
  soft_hyphen | "\u{ad}"
  direction   | "\u{200e}"
  order_mark  | "\u{feff}"
}

data Pasting { gap: Gap, dash: Dash, unseen: [Unseen; 8], is_upper: Bool }

const typed = "Oak-é 2"

fn Pasting.result(self) -> Text {
  pieces: List<Str> = ["O", "a", "k", @dash.written, "é", @gap.written, "2", ""]
  joined = List.filled_by(8, i => Text("{@unseen[i].written}{pieces[i]}")).join("")
  if @is_upper { unicode.upper(joined) } else { joined }
}

test "a part, a contractor and a project are each recognized, however they were pasted" (
  pasting: Pasting,
) with scenarios {
  set_time_limit(2m)
  play(() => {
    ((mia, _), pasted) = (invited("mia", :manager), pasting.result())
    id = add_project(mia, "Tower")
    _ = add_quote(mia, id, "Acme", offer_of([(typed, 1, 10)]))
    _ = add_quote(mia, id, "Birch", offer_of([(pasted, 1, 20)]))
    expect mia.send(Server.price_check.list()).size == 1
    expect add_quote(mia, id, "Crest", offer_of([(typed, 1, 10), (pasted, 1, 20)])) fails e
      and e.message == "That part is already on this quote."

    _ = contractor_id(mia, typed)
    expect mia.send(Server.contractors.add(ContractorDetails { name: pasted })) fails e
      and e.message == "{typed} is already in the book."

    details = ProjectDetails { name: typed, location: typed, bid_date: march(1) }
    first = mia.send(Server.projects.add(details))
    expect mia.send(Server.duplicates.lookalikes(pasted, "")).map(it => it.id) == [first]
    again = ProjectDetails { ..details, name: pasted, location: pasted }
    expect mia.send(Server.projects.add(again)) fails e
      and e.message.contains("already in the book")
  })
}
