// A warning runs from its fixed release on the left to its broken one on the right, in any script.
// These measure the page, so they run in Chromium.
import test_tabs { BrowserTab, css, open_blank_tab }
import server/scenarios
import ./main { play }
import ./team { Team }
import ./users { sign_in_by_form }

with scenarios, test_tabs

// Whether every stop of every warning in that part of the screen is to the right of the one before.
fn runs_rightward(tab: BrowserTab, part: Str) -> Bool {
  befores = tab.bounding_boxes(css("{part} .path > :not(:last-child)"))
  afters = tab.bounding_boxes(css("{part} .path > :not(:first-child)"))
  befores.size == afters.size
    and every i, before in befores { before.x + before.width < afters[i].x }
}

// Returns the warnings in each place that writes them out, once it has checked their direction.
fn read_everywhere(tab: BrowserTab, cell: Str) -> List<List<Text>> {
  tab.resize(1600, 1000)
  var found = List<List<Text>>()
  for (address, part) in [
    ("/jobs", "table"),
    ("/releases", ".hazards"),
    ("/bugs/1", "table"),
    ("/", ".first-jobs"),
    ("/", "dialog"),
  ] {
    tab.visit(address)
    if part == "dialog" { tab.click(cell) }
    expect runs_rightward(tab, part)
    found.push(tab.texts(css("{part} .path")))
  }

  found
}

test "a warning between releases with Arabic and Hebrew names is drawn from left to right" {
  set_time_limit(2m)
  play(() => {
    (first, middle, last) = ("إصدار 14", "גרסה 15", "إصدار 16")
    team = Team.chain(names: [first, middle, last])
    team.fix(team.ann, team.file("Leak"), first)
    for paths in read_everywhere(team.ann.open_tab("/"), css(".fix-grid td:last-child button")) {
      expect paths.has("{first} → {middle} → {last}")
    }
  })
}

// The last four have the controls that a paste can bring along: an override and an isolate that are
// never ended, an isolate's end with no start, and a break between paragraphs.
const scripts: List<Text> = [
  "OS",
  "إصدار",
  "גרסה",
  "",
  "OS إصدار",
  "גרסה (b)",
  "\u{202e}a",
  "\u{2067}b",
  "\u{2069}\u{202e}c",
  "ד\u{2029}ה",
]

test "so is one between names in any two scripts, even in a browser that's set to Arabic" {
  set_time_limit(5m)
  play(() => {
    (fixed, broken) = (scripts.map(it => Text("{it} 1")), scripts.map(it => Text("{it} 2")))
    team = Team.with_releases((fixed + broken).map(it => it[..]))
    bug = team.file("Leak")
    for from in fixed {
      for to in broken { team.allow(from, to) }
      team.fix(team.ann, bug, from)
    }

    tab = open_blank_tab()
    tab.set_language("ar")
    tab.visit("/")
    sign_in_by_form(tab, "ann", "a-password")
    found = read_everywhere(tab, css(".fix-grid td:last-child button"))
    expect found.map(paths => paths.size) == [10, 100, 100, 3, 10]
  })
}
