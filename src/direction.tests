// A warning runs from its fixed release on the left to its broken one on the right, in any script.
// These measure the page, so they run in Chromium.
import test_tabs { BrowserTab, css }
import server/scenarios
import ./main { play }
import ./team { Team }

with scenarios, test_tabs

// Whether every stop of every warning in that part of the screen is to the right of the one before.
fn runs_rightward(tab: BrowserTab, part: Str) -> Bool {
  befores = tab.bounding_boxes(css("{part} .path > :not(:last-child)"))
  afters = tab.bounding_boxes(css("{part} .path > :not(:first-child)"))
  befores.size == afters.size
    and every i, before in befores { before.x + before.width < afters[i].x }
}

// Returns the warnings in each place that writes them out, once it has checked their direction.
fn read_everywhere(tab: BrowserTab, cell: Str) -> List<List<Text>> {
  tab.resize(1600, 1000)
  var found = List<List<Text>>()
  for (address, part) in [
    ("/jobs", "table"),
    ("/releases", ".hazards"),
    ("/bugs/1", "table"),
    ("/", ".first-jobs"),
    ("/", "dialog"),
  ] {
    tab.visit(address)
    if part == "dialog" { tab.click(cell) }
    expect runs_rightward(tab, part)
    found.push(tab.texts(css("{part} .path")))
  }

  found
}

test "a warning between releases with Arabic and Hebrew names is drawn from left to right" {
  set_time_limit(2m)
  play(() => {
    (first, middle, last) = ("إصدار 14", "גרסה 15", "إصدار 16")
    team = Team.with_releases([first, middle, last])
    team.allow(first, middle)
    team.allow(middle, last)
    team.fix(team.ann, team.file("Leak"), first)
    for paths in read_everywhere(team.ann.open_tab("/"), css(".fix-grid td:last-child button")) {
      expect paths.has("{first} → {middle} → {last}")
    }
  })
}
