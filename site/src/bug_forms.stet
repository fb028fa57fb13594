// The lead's dialogs for filing a bug, editing it and deleting it.
import editing { Draft }
import icons { Icon }
import router
import widgets/dialog
import ../../share/work { Severity }
import ../../src/board { Bug }
import ../../src/bugs { BugDetails, Deletion }
import ../../src/grid { Column }
import ./asking { ask_and_save }
import ./form_dialog { FormDialog }
import ./layout { Field }

pub view NewBugDialog(releases: List<Column>, on.close) {
  var draft = Draft<BugDetails>.blank()
  var unaffected: List<Text> = []

  <FormDialog class="bug-dialog" aria-label="New bug" on.close={on.close()}>
    <form
      edits={edit @draft}
      key={1}
      on.submit={
        number = await Server.bugs.add(@unaffected, form)
        router.push("/bugs/{number}")
      }
    >
      <h2>"New bug"</h2>
      <BugFields bug={edit @draft}/>
      <AffectedReleases releases={releases} unaffected={edit @unaffected}/>
      <footer>
        <button type="button" on.click={on.close()}>"Cancel"</button>
        <button class="primary">"File it"</button>
      </footer>
    </form>
  </FormDialog>
}

// Every box starts ticked, so that no release is ruled out by being overlooked.
view AffectedReleases(releases: List<Column>, edit unaffected: List<Text>) {
  <fieldset>
    <legend>"Releases that it affects"</legend>
    <div class="row">
      for release in releases {
        <label>
          <input
            type="checkbox"
            checked={not @unaffected.has(release.id)}
            on.change={
              if checked {
                @unaffected.retain(id => id != release.id)
              } else {
                @unaffected.push(release.id)
              }
            }
          />
          {release.name}
        </label>
      }
    </div>
    <small class="muted">"Unticking a release declares it unaffected."</small>
  </fieldset>
}

pub view BugButtons(bug: Bug) {
  var is_editing = false

  action delete() {
    skip if running

    is_deleted = await ask_and_save(
      () => await Server.bugs.deletion(bug.number),
      confirm_deletion,
      seen => await Server.bugs.remove(seen),
      "Nothing was deleted, since the bug's history grew while you were being asked.",
    )
    if is_deleted { router.replace("/") }
  }

  <div class="row">
    <button on.click={@is_editing = true}><Icon name={icons.pencil}/>"Edit"</button>
    <button class="ghost" on.click={delete()}>"Delete"</button>
  </div>
  if @is_editing { <BugEditor bug={bug} on.close={@is_editing = false}/> }
}

fn confirm_deletion(question: Deletion, preface: Str) -> Bool {
  events = question.events.with_noun("event", "events")
  await dialog.confirm(
    "Delete bug #{question.bug}?",
    detail: preface
      + "“{question.details.title}” has {events} in its history, which goes with it, "
      + "as do its jobs and warnings. This can't be undone.",
    accept: "Delete bug",
    is_destructive: true,
  )
}

view BugEditor(bug: Bug, on.close) {
  var draft = Draft.of(bug.details)

  <FormDialog class="bug-dialog" aria-label="Edit bug" on.close={on.close()}>
    <form
      edits={edit @draft}
      key={bug.number}
      on.submit={
        await Server.bugs.update(bug.number, form)
        on.close()
      }
    >
      <h2>"Edit bug #{bug.number}"</h2>
      <BugFields bug={edit @draft}/>
      <footer>
        <button type="button" on.click={on.close()}>"Cancel"</button>
        <button class="primary">"Save"</button>
      </footer>
    </form>
  </FormDialog>
}

view BugFields(edit bug: Draft<BugDetails>) {
  <Field
    label="Title"
    value={edit @bug.title}
    placeholder="subsystem: what goes wrong"
    required
    autofocus
  />
  <div class="pair">
    <label>
      "Severity"
      <select value={edit @bug.severity}>
        for severity in Severity.all { <option value={severity.name}>{severity.label}</option> }
      </select>
    </label>
    <Field label="CVE or ticket" value={edit @bug.reference}/>
  </div>
  <label>"Description" <textarea value={edit @bug.description}></textarea></label>
}
