// Every link that a screen shows opens what it names.
import test_tabs { BrowserTab, css, open_tab }
import server/scenarios
import ./main { play }
import ./team { Team }
import ./users { signed_in }

with scenarios, test_tabs

fn present_screen(tab: BrowserTab) -> List<Text> { tab.texts(css("header [aria-current=page]")) }

test "Grid opens the grid from each other screen" {
  set_time_limit(2m)
  play(() => {
    team = Team.busy()
    (ann, lead) = (team.ann.open_tab("/"), team.lead.open_tab("/"))
    for (tab, address) in [
      (ann, "/jobs"),
      (ann, "/releases"),
      (ann, "/account"),
      (ann, "/bugs/2"),
      (lead, "/people"),
    ] {
      tab.visit(address)
      tab.click("Grid")
      expect tab.title() == "Fix grid" and present_screen(tab) == ["Grid"]
    }
  })
}

// The address that a link's name promises, and the title of the screen there. A new link fails the
// tests below until it's listed.
fn destination(name: Str) -> (Text, Text) {
  if name.strip_prefix("#") is some(bug) { return ("/bugs/{bug.cut(' ').0}", name) }
  if name.starts_with("See all") { return ("/jobs", "Jobs") }
  if name.ends_with(" yours") { return ("/jobs?filter=holder:me", "Jobs") }
  if name.ends_with(" unclaimed") { return ("/jobs?filter=holder:nobody", "Jobs") }
  if name.ends_with(" shelved") { return ("/jobs?filter=holder:shelved", "Jobs") }
  match name {
    "Grid" | "Go to the grid" | "No Fix Left Behind" | "Back" => ("/", "Fix grid")
    "Jobs" => ("/jobs", "Jobs")
    "Releases" | "List the releases" => ("/releases", "Releases")
    "People" => ("/people", "People")
    "Your account" => ("/account", "Your account")
    "Forgot your password?" | "Get a new link" => ("/forgot-password", "Forgot your password?")
    else => panic("where should the link {name} lead?")
  }
}

// A target for each link in that part of the screen. Links that read the same go by their row.
fn links_in(tab: BrowserTab, part: Str) -> List<Text> {
  var links = List<Text>()
  for text in Set.of(tab.texts(css("{part} a"))) {
    anywhere = css("{part} a", text: text)
    if tab.count(anywhere) == 1 {
      links.push(anywhere)
      continue
    }

    for tag in ["li", "tr"] {
      for place in 1..=8 {
        in_row = css("{part} {tag}:nth-child({place}) a", text: text)
        if tab.count(in_row) == 1 { links.push(in_row) }
      }
    }
  }

  expect not links.is_empty() and links.size == tab.count(css("{part} a"))
  links
}

fn follow(tab: BrowserTab, link: Str, is_signed_in: Bool = true) {
  (address, title) = destination(tab.name_of(link))
  tab.click(link)
  expect tab.address() == address
  if address == "/" and not is_signed_in {
    expect tab.is_visible("Sign in")
  } else {
    expect tab.title() == title
  }
}

fn follow_each_link(tab: BrowserTab, from: Str, is_signed_in: Bool = true) {
  tab.visit(from)
  for link in links_in(tab, "body") {
    tab.visit(from)
    follow(tab, link, is_signed_in: is_signed_in)
  }
}

test "every link on the team's screens opens what it names" {
  set_time_limit(5m)
  play(() => {
    team = Team.busy()
    team.set_support("D", :ended)
    team.fix(team.ann, team.file("Leak"), "A")
    tab = team.lead.open_tab("/")
    expect tab.is_visible("See all 5") and tab.is_visible("2 shelved")
    for from in ["/", "/jobs", "/releases", "/people", "/account", "/bugs/2", "/bugs/9", "/none"] {
      follow_each_link(tab, from)
    }

    tab.visit("/")
    tab.click("#1 in A: Needs fix")
    expect links_in(tab, "dialog").size == 1
    follow(tab, css("dialog a"))
  })
}

test "so does every link that's shown before there's any work, or to a visitor" {
  set_time_limit(2m)
  play(() => {
    follow_each_link(signed_in("lead").open_tab("/"), "/")
    visitor = open_tab("/")
    for from in ["/", "/forgot-password", "/reset"] {
      follow_each_link(visitor, from, is_signed_in: false)
    }
  })
}
