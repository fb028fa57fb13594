// Helpers that read back what a screen shows.
import test_tabs { BrowserTab, css }
import server/scenarios { becomes_true }

// Each of the grid's cards, with its bug, and the way that its fix would be lost.
pub fn cards(tab: BrowserTab) -> List<Text> {
  (bugs, paths) =
    (tab.texts(css(".warning-panel .bug-link")), tab.texts(css(".warning-panel .path")))
  List.filled_by(bugs.size, i => "{bugs[i]}: {paths[i]}")
}

// Each row of Jobs, as in "#1 Leak B".
pub fn jobs_listed(tab: BrowserTab) -> List<Text> {
  (titles, releases) = (tab.texts(css("td .bug-link")), tab.texts(css("td strong")))
  List.filled_by(titles.size, i => "{titles[i]} {releases[i]}")
}

// The toasts, without the buttons that dismiss them.
pub fn messages(tab: BrowserTab) -> List<Text> {
  tab.texts(css(".toast")).map(text => text.replace(" ×", ""))
}

// Waits for a message, if there's none yet, and says whether it's that one alone.
pub fn is_soon_told(tab: BrowserTab, message: Text) -> Bool {
  becomes_true(15s, () => not messages(tab).is_empty()) and messages(tab) == [message]
}
