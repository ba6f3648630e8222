import test_tabs { css }
import server/scenarios
import ./account { joined }
import ./main { play }
import ./projects { add_project }
import ./quotes { add_tower }

test "a part is suggested once, at the price that it was last quoted" with scenarios, test_tabs {
  play(() => {
    ann = joined("ann")
    _ = add_tower(ann)
    tab = ann.open_tab("/projects/{add_project(ann, "School")}/new-quote")
    tab.type("Part 1", "fd")
    tab.click(css("[role=option]"))
    expect tab.value("Part 1") == "FD-150" and tab.value("Unit price 1") == "45.00"
    expect ann.send(Server.parts.suggest("louver")).is_empty()
  })
}
