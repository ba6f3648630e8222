// A realistic book, for looking at the screens with `stet eval` and for testing their layout.
import email
import server/scenarios { TestClient }
import ../share/pricing { Line, Price, Quantity }
import ./contractor { ContractorDetails }
import ./contractors
import ./follow_ups
import ./helpers/actions { add_quote, award, contractor_id, send_addendum, take_order, write_off }
import ./helpers/users { invited }
import ./helpers/values { adding, march, repricing }
import ./project { ProjectDetails }
import ./projects
import ./quote { Offer }

const firms: List<(Text, Text)> = [
  ("Apex Mechanical", "Rosa Diaz"),
  ("Brandt Sheet Metal", "Walt Brandt"),
  ("Crestline HVAC", "Priya Nair"),
  ("Dunmore Heating & Air Conditioning", "Gus Olsen"),
  ("Evergreen Air", "Lena Fischer"),
]

fn ductwork(dampers: Quantity, price: Price) -> Offer {
  Offer {
    lines: [
      Line {
        id: 1,
        part: "FSD-211",
        description: "Fire and smoke damper, 24 × 24",
        quantity: dampers,
        unit_price: price,
      },
      Line {
        id: 2,
        part: "LV-635",
        description: "Drainable louver, 48 × 36",
        quantity: 18,
        unit_price: 640,
      },
      Line {
        id: 3,
        part: "VCD-23",
        description: "Control damper, low leakage",
        quantity: 64,
        unit_price: 128.50,
      },
    ],
    terms: "Ships in six weeks. Freight allowed. Good for 60 days.",
  }
}

// Quotes the first few firms, each for its own count of dampers at its own price.
fn add_job(
  client: TestClient,
  name: Str,
  location: Str,
  bid_day: Int,
  bids: [(Quantity, Price)],
) -> Text {
  bid_date = march(bid_day)
  details = ProjectDetails {
    name,
    location,
    bid_date,
    order_expected: bid_date.plus_days(25 + 2 * bid_day),
  }

  id = client.send(Server.projects.add(details))
  for i, (dampers, price) in bids {
    _ = add_quote(client, id, firms[i].0, ductwork(dampers, price))
  }

  id
}

pub data Sample { manager: TestClient, hospital: Text, school: Text, apex: Text }

// The addresses of the book's screens.
pub fn Sample.addresses(self) -> List<Text> {
  project: Text = "/projects/{@hospital}"
  [
    "/",
    "/follow-ups",
    "/forecast",
    "/price-check",
    "/contractors",
    "/people",
    project,
    "{project}/new-quote",
    "{project}/addendum",
    "{project}/quotes/{@apex}",
    "{project}/quotes/{@apex}/revisions/0",
  ]
}

pub fn load() -> Sample {
  (manager, _) = invited("marguerite", :manager)
  for i, (name, contact) in firms {
    _ = manager.send(Server.contractors.add(ContractorDetails {
      name,
      contact,
      phone: "(937) 555-014{i}",
      email: email.Email.read("bids@firm{i}.example"),
    }))
  }

  apex = contractor_id(manager, firms[0].0)
  hospital = add_job(manager, "Riverside Medical Center, East Tower", "40 Mill Road, Dayton", 1, [
    (210, 412), (204, 412), (210, 389), (226, 412), (198, 430),
  ])
  school =
    add_job(manager, "Oakwood Middle School", "Kettering", 2, [(48, 425), (52, 425), (48, 425)])
  _ = add_job(manager, "Northgate Data Hall", "New Albany", 18, [(120, 398), (132, 405)])
  library = add_job(manager, "Carnegie Library Annex", "Springfield", 3, [(12, 440), (14, 440)])
  write_off(manager, add_job(manager, "Harbor Point Hotel", "Toledo", 5, [(90, 415)]))
  manager.send(Server.follow_ups.log_call(hospital, apex, "The GC opens bids at two.", march(1)))
  send_addendum(manager, hospital, [repricing("LV-635", 655), adding(40, "GR-410", 36)])
  award(manager, school, contractor_id(manager, firms[1].0))
  award(manager, library, apex)
  take_order(manager, library, 24_500)
  Sample { manager, hospital, school, apex }
}
