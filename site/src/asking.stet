// Asking the lead before a change whose effects they should know of.
import calls { CallError, Seen }

// Gets a question from the server, and saves the change if the lead agrees. If the question is out
// of date by then, they're asked a fresh one, and `confirm` is given `why_again` to begin it with.
// Returns false if they decline.
pub fn ask_and_save<Question: Copy + Owned>(
  fetch: fn() -> Question fails CallError,
  confirm: fn(Question, Str) -> Bool,
  save: fn(Seen<Question>) fails CallError,
  why_again: Str,
) -> Bool {
  var preface = ""
  loop {
    question = await fetch()
    if not await confirm(question, preface) { return false }

    // allow(unchecked-edit): The question is never refreshed while it's up.
    await save(Seen.of(question)) catch e {
      if e.code != "changed_elsewhere" { fail e }
      preface = "{why_again} "
      continue
    }

    return true
  }
}
