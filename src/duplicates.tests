import test_tabs { css }
import server/scenarios
import ./account { joined }
import ./main { play }
import ./projects { add_project }

test "someone who begins a second entry for a building is shown the first"
    with scenarios, test_tabs {
  play(() => {
    ann = joined("ann")
    ids = ["Riverside Garage", "Riverside Medical Center", "Depot"].map(it => add_project(ann, it))
    tab = joined("bo").open_tab("/")
    tab.click("New project")
    tab.type("Project name", "Medical tower at Riverside")
    expect tab.texts(css(".lookalikes a")) == ["Riverside Medical Center", "Riverside Garage"]
    tab.click(css(".lookalikes a", text: "Riverside Medical Center"))
    expect tab.address() == "/projects/{ids[1]}"
  })
}
