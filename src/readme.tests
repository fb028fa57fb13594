// The example under "Try it" in README.md, step by step.
import test_tabs { BrowserTab, css, open_tab }
import server/scenarios
import ./main { play }
import ./screens { cards, jobs_listed }
import ./users { sign_in_by_form }

fn fix_in(tab: BrowserTab, release: Str) {
  tab.click("Claim: #1 in {release}")
  tab.click("Mark done: #1 in {release}")
  tab.click("Mark done")
}

test "the README's example raises a warning, and clears it" with scenarios, test_tabs {
  play(() => {
    tab = open_tab("/")
    sign_in_by_form(tab, "lead", "a-password")
    tab.click("Releases")
    for name in ["OS 14", "OS 15"] {
      tab.click("Add a release")
      tab.type("Name", name)
      tab.click("Add")
    }

    tab.type("OS 14 upgrades to", "OS 15")
    tab.press("enter")
    tab.click("Grid")
    tab.click("File a bug")
    tab.type("Title", "Leak")
    tab.click("File it")

    fix_in(tab, "OS 14")
    expect tab.texts(css(".verdict"))
      == ["A phone that has this fix could lose it by upgrading to OS 15."]
    tab.click("Grid")
    expect cards(tab) == ["#1 Leak: OS 14 → OS 15"]
    tab.click("Jobs")
    expect jobs_listed(tab) == ["#1 Leak OS 15"] and tab.texts(css("td .path")) == ["OS 14 → OS 15"]

    tab.click("#1 Leak")
    fix_in(tab, "OS 15")
    expect tab.texts(css(".verdict")) == ["No release has this bug."]
  })
}
