// Applies a table's search and filters.
import text_search
import extra/data_table { Query }
import ./survey { Bug }

// Keeps the bugs that have every word of the search, and pass the filter on "severity".
pub fn bugs(take all: List<Bug>, query: Query) -> List<Bug> {
  words = query.search_words()
  all.retain(bug => {
    text = "#{bug.number} {bug.details.title} {bug.details.reference}"
    passes(query, "severity", bug.details.severity.name)
      and words.all(word => text_search.contains(text, word))
  })

  all
}

// A filter with nothing ticked lets everything through.
pub fn passes(query: Query, filter: Str, value: Str) -> Bool {
  ticked = query.filter_values(filter)
  ticked.is_empty() or ticked.has(value)
}
