// The lead's field for choosing which releases a phone may upgrade to.
import text_search
import widgets/combobox { MultiSelect, Option }
import widgets/dialog
import ../../share/looks { appearance, spelling }
import ../../src/releases { Release }
import ../../src/upgrades

pub view UpgradePicker(release: Release, all: List<Release>) {
  var search = ""
  live others =
    all.filter(it => it.id != release.id).map(it => Option { value: it.id, label: it.details.name })
  live chosen = @others.filter(it => release.upgrades_to.has(it.value))

  // Each upgrade is saved by itself, so that this can't undo what another lead has just done.
  action save(shown: List<Option>, wanted: List<Option>) {
    queue if running

    for target in wanted.filter(it => not shown.has(it)) {
      await Server.upgrades.allow(release.id, target.value)
    }

    for target in shown.filter(it => not wanted.has(it)) {
      is_sure = await dialog.confirm(
        "Withdraw the upgrade from {release.details.name} to {target.label}?",
        detail: "Any warning that depends on it will go.",
        accept: "Withdraw",
        is_destructive: true,
      )
      if is_sure { await Server.upgrades.withdraw(release.id, target.value) }
    }
  }

  <MultiSelect
    aria-label="{release.details.name} upgrades to"
    placeholder="Add…"
    chosen={@chosen}
    options={matches(@others, @search)}
    on.search={@search = value}
    on.change={save(@chosen, value)}
  />
}

// Enter chooses the first, so that's the one whose whole name was typed. If two names look like
// it, the one that's spelled that way wins.
fn matches(options: [Option], search: Str) -> List<Option> {
  (seen, spelled) = (appearance(search), spelling(search))
  options
    .filter(it => appearance(it.label) == seen or text_search.contains(it.label, search))
    .sorted_by(it => (spelling(it.label) != spelled, appearance(it.label) != seen))
}
