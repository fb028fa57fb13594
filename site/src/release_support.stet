// A release's support, and the lead's dialog for changing it.
import locale
import widgets/dialog
import ../../share/work { Support }
import ../../src/releases { Release }
import ../../src/support { Figures, Question, Standing }
import ../../src/texts { Reason }
import ./asking { ask_and_save }
import ./form_dialog { FormDialog }
import ./layout { Field }

pub view SupportFacts(standing: Standing) {
  <div class="facts support">
    <span class.is-lesser={standing.support is not :full}>
      "Support: " <b>{standing.support.label}</b>
    </span>
    if standing.last_change is some(change) {
      <span>{change.reason}</span>
      <small class="muted">"Changed by {change.author}, {locale.date_time(change.at)}"</small>
    }
  </div>
}

pub view SupportDialog(release: Release, current: Support, on.close) {
  fn confirm_change(question: Question, preface: Str) -> Bool {
    await dialog.confirm(
      "Change {release.details.name} from {question.from.label} to {question.to.label}?",
      detail: preface + consequences(question.figures),
      accept: "Change support",
      decline: "Go back",
    )
  }

  // Returns false if the lead declines, which leaves what they've entered in the form.
  fn change(support: Support, reason: Reason) -> Bool {
    await ask_and_save(
      () => await Server.support.question(release.id, support),
      confirm_change,
      seen => await Server.support.confirm(seen, reason),
      "Nothing was saved, since the support or a figure changed while you were being asked.",
    )
  }

  <FormDialog aria-label="Support" on.close={on.close()}>
    // allow(unchecked-edit): The question names the support that would be replaced.
    <form on.submit={if await change(form) { await on.close() }}>
      <h2>"Support for {release.details.name}"</h2>
      <div>
        <label>
          "Support"
          <select name="support" value={current.name} autofocus>
            for support in Support.all { <option value={support.name}>{support.label}</option> }
          </select>
          <small>
            "Full covers every bug, Critical only covers critical bugs, and Ended covers none. "
            "An uncovered job is shelved, unless it's claimed or has a warning."
          </small>
        </label>
      </div>
      <Field label="Why is it changing?" name="reason" autocomplete="off"/>
      <footer>
        <button type="button" on.click={on.close()}>"Cancel"</button>
        <button class="primary">"Continue"</button>
      </footer>
    </form>
  </FormDialog>
}

fn consequences(figures: Figures) -> Text {
  shelved = figures.shelved.with_noun("job", "jobs")
  staying = figures.staying.with_noun("uncovered job", "uncovered jobs")
  "{shelved} would be shelved, {figures.back} would come back, "
    + "and {staying} would stay for being claimed or warned."
}
