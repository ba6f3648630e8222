// The main menu, which is on every screen of the book.
import test_tabs { css }
import server/scenarios
import ./helpers/towers { add_one_part_tower }
import ./helpers/users { invited, joined }
import ./main { play }
import ./sample_book

test "\"Projects\" opens the list, by a click or from the keyboard" with scenarios, test_tabs {
  play(() => {
    ann = joined("ann")
    tower = add_one_part_tower(ann)
    tab = ann.open_tab(each("/follow-ups", "/contractors", "/projects/{tower.id}"))
    if each(true, false) {
      tab.click("Projects")
    } else {
      tab.press_in("Quote Book", "tab")
      expect tab.is_focused("Projects")
      tab.press("enter")
    }

    expect tab.texts(css("h1, tbody a")) == ["Projects", "Tower"]
    expect tab.texts(css("header nav [aria-current]")) == ["Projects"]
  })
}

test "on every screen, each item opens the screen of its name, and no link is dead"
    with scenarios, test_tabs {
  set_time_limit(5m)
  play(() => {
    sample = sample_book.load()

    // This manager has no calls due, so no count stands beside "Follow-ups".
    tab = invited("meg", :manager).0.open_tab("/account")
    items = tab.texts(css("header nav a"))
    expect items == ["Projects", "Follow-ups", "Forecast", "Price check", "Contractors", "People"]
    for address in sample.addresses() {
      tab.visit(address)
      expect tab.texts(css("a:not([href])")) == []
      for i, item in items {
        tab.click(css("header nav a:nth-of-type({i + 1})"))
        expect tab.texts(css("h1")) == [item]
        expect tab.attribute(css("header nav a:nth-of-type({i + 1})"), "aria-current") == "page"
        if tab.address() != address { tab.back() }
      }
    }
  })
}
