// The first screen.
import icons { Icon }
import ../../src/account
import ../../src/releases
import ./bug_forms { NewBugDialog }
import ./layout { Shell }

view GridScreen() at "/" in Shell {
  live me = await Server.account.me()
  live all = await Server.releases.list()
  var is_filing = false

  <header>
    <h1>"Fix grid"</h1>
    if @me.is_lead and not @all.is_empty() {
      <button class="primary" on.click={@is_filing = true}>
        <Icon name={icons.plus}/>"File a bug"
      </button>
    }
  </header>
  if @is_filing { <NewBugDialog all={@all} on.close={@is_filing = false}/> }
}
