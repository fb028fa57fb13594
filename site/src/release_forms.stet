// The lead's dialogs for adding a release and editing one.
import editing { Draft }
import ../../src/releases { Release, ReleaseDetails }
import ./form_dialog { FormDialog }
import ./layout { Field }

pub view NewReleaseDialog(all: List<Release>, on.close) {
  var draft = Draft<ReleaseDetails>.blank()

  <FormDialog aria-label="New release" on.close={on.close()}>
    <form
      edits={edit @draft}
      key={1}
      on.submit={
        _ = await Server.releases.add(form)
        on.close()
      }
    >
      <h2>"New release"</h2>
      <ReleaseFields release={edit @draft}/>
      <label>
        "Just branched from"
        <select name="branched_from">
          <option value="">"None: every bug affects it"</option>
          for parent in all { <option value={parent.id}>{parent.details.name}</option> }
        </select>
        <small>
          "A branch starts with every fix that its parent has now, and is unaffected where its parent is."
        </small>
      </label>
      <footer>
        <button type="button" on.click={on.close()}>"Cancel"</button>
        <button class="primary">"Add"</button>
      </footer>
    </form>
  </FormDialog>
}

pub view ReleaseEditor(release: Release, on.close) {
  var draft = Draft.of(release.details)

  <FormDialog aria-label="Edit release" on.close={on.close()}>
    <form
      edits={edit @draft}
      key={release.id}
      on.submit={
        await Server.releases.update(release.id, form)
        on.close()
      }
    >
      <h2>"Edit {release.details.name}"</h2>
      <ReleaseFields release={edit @draft}/>
      <footer>
        <button type="button" on.click={on.close()}>"Cancel"</button>
        <button class="primary">"Save"</button>
      </footer>
    </form>
  </FormDialog>
}

view ReleaseFields(edit release: Draft<ReleaseDetails>) {
  <Field label="Name" value={edit @release.name} placeholder="OS 15" required autofocus/>
  <Field label="Kernel" value={edit @release.kernel} placeholder="6.6 LTS"/>
  <Field
    label="Phones that run it"
    value={edit @release.phones}
    placeholder="Aurora 8, Aurora 8 Pro"
  />
}
