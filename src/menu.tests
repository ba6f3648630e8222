// The main menu, which is on every screen of the book.
import test_tabs { css }
import server/scenarios
import ./account { joined }
import ./main { play }
import ./quotes { add_tower }

test "\"Projects\" opens the list, by a click or from the keyboard" with scenarios, test_tabs {
  play(() => {
    ann = joined("ann")
    tower = add_tower(ann)
    tab = ann.open_tab(each("/follow-ups", "/contractors", "/projects/{tower.id}"))
    if each(true, false) {
      tab.click("Projects")
    } else {
      tab.press_in("Quote Book", "tab")
      expect tab.is_focused("Projects")
      tab.press("enter")
    }

    expect tab.texts(css("h1, tbody a")) == ["Projects", "Tower"]
    expect tab.texts(css("nav [aria-current]")) == ["Projects"]
  })
}
