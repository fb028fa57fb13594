// What has to fit on a screen. These measure the page, so they run in Chromium.
import test_tabs { css }
import server/scenarios
import ./main { play }
import ./team { Team }
import ./users { invitation, invited, signed_in }

with scenarios, test_tabs

// The releases form a chain. Three bugs with long titles are fixed in the second.
fn with_long_titles(names: [Str]) -> Team {
  team = Team.chain(names: names)
  title = "usb: gadget: use after free when the cable is pulled out during a transfer, which lets any app become root on a phone"
  for _ in 0..3 {
    team.fix(team.ann, team.file(title, :high, unaffected: [names[names.size - 1]]), names[1])
  }

  team
}

const ten: [Str] = [
  "OS 10",
  "OS 11",
  "OS 12",
  "OS 12 Enterprise Edition",
  "OS 13",
  "OS 14",
  "Aurora_Fold_2_carrier_jp",
  "OS 15",
  "OS 16 beta",
  "OS 17",
]

test "ten releases fit in the grid at 1366 pixels, with room for a scroll bar" {
  set_time_limit(2m)
  play(() => {
    tab = with_long_titles(ten).lead.open_tab("/")
    tab.resize(1366 - 17, 768)
    (grid, headings) = (tab.bounding_box(css(".fix-grid")), tab.bounding_boxes(css(".fix-grid th")))
    expect headings.size == 11 and headings[10].x + headings[10].width <= grid.x + grid.width + 0.5
    expect grid.x + grid.width <= 1366.0 - 17.0

    // The longest word isn't cut short to make them fit.
    expect not tab.overflows_horizontally(css(".fix-grid tr:first-child .tone-unaffected > span"))
  })
}

test "on a phone, the cards leave room for the grid, and the last can still be claimed" {
  set_time_limit(2m)
  play(() => {
    team = with_long_titles(["OS 13", "OS 14", "OS 15", "OS 16"])
    tab = team.lead.open_tab("/")
    tab.resize(390, 664)
    (panel, nav) =
      (tab.bounding_box(css(".first-jobs")), tab.bounding_box(css("nav:has(> [href='/jobs'])")))
    row = tab.bounding_boxes(css(".fix-grid tbody tr"))[0]
    expect panel.height < 664.0 / 3.0 and row.y + 40.0 < nav.y
    expect not tab.overflows_horizontally(css("main"))
    tab.click("Claim: #3 in OS 15")
    expect team.job(3, "OS 15").stage is :claimed
  })
}

test "a bug's map of seven releases can be read, and is swiped along on a phone" {
  set_time_limit(2m)
  play(() => {
    tab = with_long_titles(ten[..7]).ann.open_tab("/bugs/1")
    boxes = css(".box > rect")

    // A box is 132 pixels wide at its full size, where a name's letters are 13 high.
    tab.resize(1366, 768)
    expect tab.bounding_boxes(boxes).all(box => box.width > 125.0 and box.x + box.width < 1366.0)

    tab.resize(390, 844)
    expect tab.bounding_boxes(boxes).all(box => box.width > 110.0)
    expect not tab.overflows_horizontally(css("main"))
    for _ in 0..4 {
      tab.finger_down(css(".upgrade-map"), 340.0, 20.0)
      for x in [300.0, 200.0, 40.0] { tab.finger_move(css(".upgrade-map"), x, 20.0) }
      tab.finger_up()
    }

    last = tab.bounding_boxes(boxes)[6]
    expect last.x > 0.0 and last.x + last.width < 390.0
  })
}

test "Claim all is just above a bug's releases, which don't move when it goes" {
  set_time_limit(2m)
  play(() => {
    tab = with_long_titles(ten[..4]).ann.open_tab("/bugs/1")
    width = each(1366, 390)
    tab.resize(width, 1200)
    (button, list) = (tab.bounding_box("Claim all 2"), tab.bounding_box(css("table")))
    expect 0.0 <= list.y - (button.y + button.height) < 20.0
    expect button.x + button.width < F64(width)
    tab.click("Claim all 2")
    expect not tab.is_visible("Claim all 2") and tab.bounding_box(css("table")).y == list.y
  })
}

test "on a phone, the message after Claim all doesn't cover the nav" {
  set_time_limit(2m)
  play(() => {
    tab = with_long_titles(ten).ann.open_tab("/bugs/1")
    tab.resize(390, 664)
    tab.click("Claim all 8")
    (toast, nav) =
      (tab.bounding_box(css(".toast")), tab.bounding_box(css("nav:has(> [href='/jobs'])")))
    expect toast.x >= 0.0 and toast.y >= 0.0 and toast.y + toast.height < nav.y
  })
}

test "each link in a phone's bottom bar opens its screen" {
  set_time_limit(2m)
  play(() => {
    tab = Team.busy().lead.open_tab("/bugs/2")
    tab.resize(390, 664)
    for label in ["Grid", "Jobs", "Grid", "Releases", "Grid", "People", "Grid"] {
      link = css("nav a", text: label)
      expect tab.bounding_box(link).y > 580.0
      tab.click(link)
      expect tab.title() == if label == "Grid" { "Fix grid" } else { label }
      expect tab.texts(css("header [aria-current=page]")) == [label]
    }
  })
}

test "on a phone, a message about many withdrawn invitations fits, and can be dismissed" {
  set_time_limit(2m)
  play(() => {
    (xan, _) = invited("xan", :lead)
    for n in 0..40 { xan.send(invitation(xan, "guest-{n}", :engineer)) }
    tab = signed_in("lead").open_tab("/people")
    tab.resize(390, 664)
    tab.type(css("input[type=search]"), "xan@")
    tab.click("Change xan@example.com")
    tab.click("Make engineer")
    toast = tab.bounding_box(css(".toast"))
    expect toast.y >= 0.0 and toast.height < 664.0 / 2.0
    tab.click(css(".toast button"))
    expect not tab.is_visible(css(".toast"))
  })
}
