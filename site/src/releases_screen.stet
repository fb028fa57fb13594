// The releases that the team maintains. Only a lead gets the controls that change them.
import icons { Icon }
import widgets/dialog
import widgets/menus
import ../../share/work { Support }
import ../../src/account
import ../../src/hazards
import ../../src/releases { Release }
import ../../src/removals { Question }
import ../../src/support { Standing }
import ./asking { ask_and_save }
import ./hazard_report { HazardList, HazardMap }
import ./layout { Shell }
import ./release_forms { NewReleaseDialog, ReleaseEditor }
import ./release_support { SupportDialog, SupportFacts }
import ./upgrade_picker { UpgradePicker }

view ReleasesScreen() at "/releases" in Shell {
  live me = await Server.account.me()
  live all = await Server.releases.list()
  live standings = await Server.support.list()
  live report = await Server.hazards.report()
  var is_adding = false

  <title>"Releases"</title>
  <header>
    <hgroup>
      <h1>"Releases"</h1><p>"What the team maintains, and how phones move between them."</p>
    </hgroup>
    if @me.is_lead {
      <button class="primary" on.click={@is_adding = true}>
        <Icon name={icons.plus}/>"Add a release"
      </button>
    }
  </header>
  if @all.is_empty() {
    <div class="empty">
      <h2>"No releases yet"</h2><p>"The lead lists them here, oldest first."</p>
    </div>
  } else {
    <HazardMap all={@all} report={@report}/>
    <div class="with-aside">
      <ul class="cards" tabindex="-1">
        for release in @all {
          standing = @standings.first_where(it => it.release_id == release.id) else continue
          <ReleaseCard release={release} standing={standing} all={@all} may_change={@me.is_lead}/>
        }
      </ul>
      <aside><HazardList report={@report}/></aside>
    </div>
  }
  if @is_adding {
    <NewReleaseDialog all={@all} on.close={@is_adding = false}/>
  }
}

view ReleaseCard(release: Release, standing: Standing, all: List<Release>, may_change: Bool) {
  <li class="card stack release">
    <div class="row">
      <h3>{release.details.name}</h3>
      if not release.details.kernel.is_blank() {
        <span class="badge">{release.details.kernel}</span>
      }
      if may_change {
        <ReleaseMenu release={release} support={standing.support}/>
      }
    </div>
    if not release.details.phones.is_blank() {
      <p class="muted with-icon"><Icon name={icons.smartphone}/>{release.details.phones}</p>
    }
    <SupportFacts standing={standing}/>
    <small class="muted">"Upgrades to"</small>
    if may_change {
      <UpgradePicker release={release} all={all}/>
    } else {
      names = all.filter(it => release.upgrades_to.has(it.id)).map(it => Text(it.details.name))
      <p class="targets">
        if names.is_empty() { "Nothing" } else { {names.join(", ")} }
      </p>
    }
  </li>
}

view ReleaseMenu(release: Release, support: Support) {
  var is_editing = false
  var is_changing_support = false

  action remove() {
    skip if running

    _ = await ask_and_save(
      () => await Server.removals.question(release.id),
      confirm_removal,
      seen => await Server.removals.confirm(seen),
      "Nothing was removed, since the work changed while you were being asked.",
    )
  }

  <menus.Menu class="ghost icon small end" aria-label="Change {release.details.name}">
    view label() { <Icon name={icons.ellipsis}/> }
    <menus.MenuItem on.click={@is_editing = true}>"Edit"</menus.MenuItem>
    <menus.MenuItem on.click={@is_changing_support = true}>"Change support…"</menus.MenuItem>
    <menus.MenuItem on.click={remove()}>"Remove"</menus.MenuItem>
  </menus.Menu>
  if @is_editing {
    <ReleaseEditor release={release} on.close={@is_editing = false}/>
  }
  if @is_changing_support {
    <SupportDialog release={release} current={support} on.close={@is_changing_support = false}/>
  }
}

fn confirm_removal(question: Question, preface: Str) -> Bool {
  await dialog.confirm(
    "Remove {question.release.details.name}?",
    detail: preface + consequences(question),
    accept: "Remove release",
    is_destructive: true,
  )
}

fn consequences(question: Question) -> Text {
  fixes = question.fixes.with_noun("fix", "fixes")
  claimed = question.claimed.with_noun("claimed job", "claimed jobs")
  unwarned = question.unwarned.with_noun("job", "jobs")
  "{question.release.details.name} has {fixes} and {claimed}, which go with it, as do its rulings and upgrades. "
    + "{unwarned} in other releases would be left with no warning. This can't be undone."
}
