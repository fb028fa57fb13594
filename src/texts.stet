// The rule that a name, a title, a note and a reason each need something that can be seen, and
// every check of it. share/looks.stet says which characters can be seen.
//
//     Text               Saved as      Checked by
//     A note             Text          the type Note
//     A reason           Remark        the type Reason
//     A person's name    UserName      check_name, on joining, inviting and renaming
//     A release's name   ReleaseName   check_name, on adding one or changing its name
//     A bug's title      Title         check_title, on filing one or changing its title
//
// The rule can't be part of a type that's saved. Those are checked again as the data loads, and
// earlier versions saved text that can't be seen. Note and Reason can have it, since they're only
// what a call takes.
//
// UserName, ReleaseName and Title, in state.stet, also have older and looser tests for blanks,
// which run first. Of those, only UserName's `is_blank` counts zero-width characters such as
// U+200B. Making them alike would stop some saved text from loading, or change a blank field's
// message.
import calls
import ../share/looks { can_be_seen }
import ./state { LongText, Remark }

pub type Note = LongText where can_be_seen(it), "Write something first."
pub type Reason = Remark where can_be_seen(it), "Say why, for whoever looks at this next."

pub fn check_name(name: Str) {
  if not can_be_seen(name) {
    fail calls.invalid("Enter a name that can be seen.", field: "name")
  }
}

pub fn check_title(title: Str) {
  if not can_be_seen(title) {
    fail calls.invalid("Enter a title that can be seen.", field: "title")
  }
}
