// Every link that a screen shows opens what it names.
import test_tabs { BrowserTab, css }
import server/scenarios
import ./main { play }
import ./team { Team }

with scenarios, test_tabs

fn present_screen(tab: BrowserTab) -> List<Text> { tab.texts(css("header [aria-current=page]")) }

test "Grid opens the grid from each other screen" {
  set_time_limit(2m)
  play(() => {
    team = Team.busy()
    (ann, lead) = (team.ann.open_tab("/"), team.lead.open_tab("/"))
    for (tab, address) in [
      (ann, "/jobs"),
      (ann, "/releases"),
      (ann, "/account"),
      (ann, "/bugs/2"),
      (lead, "/people"),
    ] {
      tab.visit(address)
      tab.click("Grid")
      expect tab.title() == "Fix grid" and present_screen(tab) == ["Grid"]
    }
  })
}
