// The example in README.md, press by press. Change the two together.
import test_tabs { BrowserTab, css, open_tab }
import server/scenarios
import ./helpers/actions { type_line }
import ./helpers/readings { statuses }
import ./helpers/users { sign_in_by_form }
import ./main { play }

fn quote_new_contractor(tab: BrowserTab, name: Str, quantity: Str, price: Str) {
  tab.click("Add a quote")
  tab.click("New contractor")
  tab.type("Company name", name)
  tab.click("Add contractor")
  type_line(tab, 1, "FD-1", quantity, price)
  tab.click("Save quote")
}

// The lowest, the highest, the part with a winner, and this year's orders.
fn forecast_figures(tab: BrowserTab) -> List<Text> {
  tab.click("Forecast")
  tab.texts(css(".headlines dt + dd"))
}

fn people_to_call(tab: BrowserTab) -> List<Text> {
  tab.click(css("header nav a[href='/follow-ups']"))
  tab.texts(css(".follow-up :is(h3, .contact strong)"))
}

test "a newcomer takes one job from its quotes to its order" with scenarios, test_tabs {
  set_time_limit(2m)
  play(() => {
    tab = open_tab("/")
    sign_in_by_form(tab, "admin", "a-password")
    tab.click("New project")
    tab.type("Project name", "Tower")
    tab.type("Bids are due", "2027-03-01")
    tab.click("Add project")

    quote_new_contractor(tab, "Apex", "10", "100")
    quote_new_contractor(tab, "Brandt", "12", "110")
    quote_new_contractor(tab, "Crest", "8", "90")
    expect tab.texts(css(".bid-total")) == ["$1,000.00", "$1,320.00", "$720.00"]
    expect tab.is_visible("Worth $720.00 – $1,320.00")

    expect forecast_figures(tab) == ["$720.00", "$1,320.00", "$0.00", "$0.00"]
    expect tab.texts(css(".overcount s")) == ["$3,040.00"]
    tab.click("Price check")
    expect tab.texts(css(".levels > *"))
      == ["$90.00", "Crest", "$100.00", "Apex", "$110.00", "Brandt"]
    expect tab.is_visible("FD-1") and tab.is_visible("$20.00 (22.2%)")
    expect people_to_call(tab) == ["Tower", "Apex", "Brandt", "Crest"]

    tab.click("Tower")
    tab.click("Mark Apex as the winner")
    tab.click("Name the winner")
    expect statuses(tab) == ["Won the job", "Closed", "Closed"]
    expect forecast_figures(tab) == ["$1,000.00", "$1,000.00", "$1,000.00", "$0.00"]
    expect people_to_call(tab) == ["Tower", "Apex"]

    tab.click("Tower")
    tab.click("Record the order")
    expect tab.value("Amount in dollars") == "1000.00"
    tab.type("PO number", "PO-1")
    tab.click("Save order")
    expect tab.is_visible("Apex ordered $1,000.00")
    expect forecast_figures(tab) == ["$0.00", "$0.00", "$0.00", "$1,000.00"]
    expect people_to_call(tab) == [] and tab.is_visible("There's nobody to call.")
  })
}
