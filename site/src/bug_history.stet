// A bug's history, newest first, with a form for adding a note to it.
import avatar { Avatar }
import locale
import widgets/relative_time { RelativeTime }
import ../../src/history { Deed, Entry }

pub view BugHistory(bug: Int, entries: List<Entry>) {
  <form
    on.submit={
      await Server.history.add_note(bug, form)
      form.reset()
    }
  >
    <div>
      <textarea
        name="note"
        aria-label="Note"
        placeholder="Conflicts, prerequisites, how to test it…"
      ></textarea>
    </div>
    <button>"Add note"</button>
  </form>
  <ol class="history">
    for entry in entries { <HistoryEntry entry={entry}/> }
  </ol>
}

view HistoryEntry(entry: Entry) {
  <li>
    <Avatar name={entry.author}/>
    <div>
      <p class="deed"><strong>{entry.author}</strong> " {describe(entry.deed)}"</p>
      match entry.deed {
        :noted(note) => <p class="written">{note}</p>
        :moved(_, _, remark) if not remark.is_blank() => <p class="written">{remark}</p>
        else => {}
      }
      <small class="muted">
        <RelativeTime at={entry.at} is_past={true}/> " · {locale.date_time(entry.at)}"
      </small>
    </div>
  </li>
}

fn describe(deed: Deed) -> Text {
  match deed {
    :filed => "filed this bug"
    :edited => "edited this bug"
    :noted(_) => "wrote"
    :branched(release, parent, stage) => "branched {release} from {parent}, already {stage.name}"
    :removed(release, stage) => "removed {release}, where this was {stage.name}"
    :moved(:pick_up, release, _) => "claimed {release}"
    :moved(:mark_done, release, _) => "fixed {release}"
    :moved(:give_back, release, _) => "unclaimed {release}"
    :moved(:reopen, release, _) => "reopened {release}"
    :moved(:declare_unaffected, release, _) => "declared {release} unaffected"
    :moved(:declare_affected, release, _) => "declared {release} affected"
  }
}
