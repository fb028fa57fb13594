// The buttons for the moves that the server says this person may make on a job.
import calls { Seen }
import icons { Icon }
import widgets/dialog
import widgets/menus
import ../../share/work { Move }
import ../../src/board { Job }
import ../../src/jobs { Copies, JobVersion, Remark }
import ../../src/queue { QueuedJob }
import ../../src/texts { Reason }
import ./form_dialog { FormDialog }
import ./layout { Field }

// With `is_compact`, the less usual moves go in a menu. `on.asking` says whether a dialog is open.
pub view JobActions(job: Job, is_compact: Bool = true, on.asking: Bool) {
  live decision = calls.deciding_on(job.version)
  live name: Text = "#{job.version.bug} in {job.release}"
  live in_menu = job.moves.filter(move => is_compact and not is_usual(move))
  var asking: Move? = none

  action begin(move: Move) {
    skip if running

    match move {
      :pick_up => await Server.jobs.pick_up(@decision.seen)
      :give_back => await Server.jobs.give_back(@decision.seen)
      :declare_affected => {
        named = copy job.copies
        is_sure = named.is_empty()
          or await dialog.confirm(
            "{move.label}: {@name}?",
            detail: "This also takes back the ruling where it was inherited: {named.join(", ")}.",
            accept: move.label,
          )

        // allow(unchecked-edit): The names are never refreshed while the question is up.
        if is_sure {
          await Server.jobs.declare_affected(@decision.seen, Seen.of(named))
        }
      }
      :mark_done | :reopen | :declare_unaffected => {
        @asking = move
        on.asking(true)
      }
    }
  }

  <div class="row row-buttons" tabindex="-1">
    for move in job.moves.filter(it => not @in_menu.has(it)) key move {
      <button
        class.small={is_compact}
        class.primary={not is_compact and is_usual(move)}
        aria-label="{move.label}: {@name}"
        on.click={begin(move)}
      >
        {move.label}
      </button>
    }
    if not @in_menu.is_empty() {
      <menus.Menu class="ghost icon small" aria-label="More for {@name}">
        view label() { <Icon name={icons.ellipsis}/> }
        for move in @in_menu key move {
          <menus.MenuItem on.click={begin(move)}>{move.label}</menus.MenuItem>
        }
      </menus.Menu>
    }
  </div>
  if @asking is some(move) {
    <RemarkDialog
      key={move}
      move={move}
      name={@name}
      seen={@decision.seen}
      copies={job.copies}
      on.close={
        @asking = none
        on.asking(false)
      }
    />
  }
}

// A job stays in its list while its dialog is open, even if others have pushed it out. Otherwise
// the dialog would go with it, and so would what's been typed there. It's still followed, since
// the server refuses a move on a job that's no longer as it's shown.
pub helper keeping(listed: List<QueuedJob>) {
  var asked: QueuedJob? = none
  live latest = Server.board.latest(@asked?.job.version)

  pub live jobs = if @asked is some(kept) and not listed.any(it => list_key(it) == list_key(kept)) {
    listed + [QueuedJob { ..kept, job: (@latest else none) else kept.job }]
  } else {
    listed
  }

  pub fn set_asking(queued: QueuedJob, is_asking: Bool) {
    @asked = if is_asking { queued } else { none }
  }
}

pub fn list_key(queued: QueuedJob) -> Text {
  "{queued.job.version.bug} {queued.job.version.release_id}"
}

fn is_usual(move: Move) -> Bool { move is :pick_up | :mark_done }

view RemarkDialog(move: Move, name: Str, seen: Seen<JobVersion>, copies: Copies, on.close) {
  // The copies are first shown here, so only a change from now on stops a press.
  live named = calls.deciding_on(copies)

  // The form checks its field by the parameter's type, so a commit and a reason are saved apart.
  fn save_commit(remark: Remark) { await Server.jobs.mark_done(seen, remark) }

  fn save_reason(remark: Reason) {
    if move is :reopen {
      await Server.jobs.reopen(seen, @named.seen, remark)
    } else {
      await Server.jobs.declare_unaffected(seen, remark)
    }
  }

  <FormDialog class="job-dialog" aria-label="About {name}" on.close={on.close()}>
    <form
      on.submit={
        if move is :mark_done { await save_commit(form) } else { await save_reason(form) }
        on.close()
      }
    >
      <h2>"{move.label}: {name}"</h2>
      if move is :reopen and not copies.is_empty() {
        <p class="alert copies">
          "This also reopens the fix where it was inherited: {copies.join(", ")}."
        </p>
      }
      <Field label={field_label(move)} name="remark" autocomplete="off" autofocus/>
      <footer>
        <button type="button" on.click={on.close()}>"Cancel"</button>
        <button class="primary">{move.label}</button>
      </footer>
    </form>
  </FormDialog>
}

table field_label(move: Move) -> Str {
  :mark_done => "Commit or change (optional)"
  :reopen    => "What happened to the fix?"
  else       => "Why isn't it affected?"
}
