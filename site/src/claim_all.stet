// The button that claims a whole bug, and the message that says what it got.
import widgets/toasts
import ../../src/board { Bug }
import ../../src/jobs { Haul }
import ./job_parts { listed }

pub view ClaimAll(bug: Bug) {
  live free = bug.jobs.filter(job => job.moves.has(:pick_up)).map(job => job.version)

  action claim_all() {
    skip if running

    number = copy bug.number
    announce(number, await Server.jobs.pick_up_all(number, @free))
  }

  if @free.size >= 2 {
    <button class="end" on.click={claim_all()}>"Claim all {@free.size}"</button>
  }
}

// It gives the bug's number, since they may have gone on to the next bug while it still shows.
fn announce(bug: Int, haul: Haul) {
  got: Text = if haul.claimed.is_empty() {
    "You claimed none of the jobs of #{bug}."
  } else {
    "You claimed #{bug} in {listed(haul.claimed, "and")}."
  }

  if haul.not_yours.is_empty() {
    toasts.show(got, kind: if haul.claimed.is_empty() { :info } else { :success })
  } else {
    toasts.show("{got} {still_broken(haul.not_yours)}", kind: :warning, duration: 20s)
  }
}

fn still_broken(releases: [Text]) -> Text {
  if releases.size == 1 {
    return "{releases[0]} still has the bug, and its job isn't yours."
  }

  "{listed(releases, "and")} still have the bug, and their jobs aren't yours."
}
