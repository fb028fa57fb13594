// Applies a table's search and filters.
import text_search
import extra/data_table { Query, ServerPage }
import ./survey { Row }

// Keeps the bugs that have every word of the search, and pass the filter on "severity".
pub fn bugs(take all: List<Row>, query: Query) -> List<Row> {
  claim every bug in result { (old all).has(bug) }
  claim if is_unfiltered(query) { result == old all }

  words = query.search_words()
  all.retain(bug => {
    text = "#{bug.number} {bug.title} {bug.reference}"
    passes(query, "severity", bug.severity.name)
      and words.all(word => text_search.contains(text, word))
  })

  all
}

// A filter with nothing ticked lets everything through.
pub fn passes(query: Query, filter: Str, value: Str) -> Bool {
  claim if query.filter == "" { result }

  ticked = query.filter_values(filter)
  ticked.is_empty() or ticked.has(value)
}

// data_table's own `page_of` has no claims.
pub fn page_of<T: Owned + Copy>(all: [T], query: Query) -> ServerPage<T> {
  claim result.total == all.size
  claim if has_page(query, all.size) {
    identical(result.rows, all[query.offset()..min(all.size, query.offset() + query.limit())])
  }

  query.page_of(all)
}

pub spec fn is_unfiltered(query: Query) -> Bool {
  query.search_words().is_empty() and query.filter == ""
}

// Whether a list of that size has the page that's asked for. data_table ignores a huge page number,
// so the claims that use this stop at a million rows.
pub spec fn has_page(query: Query, total: Int) -> Bool { query.offset() < total <= 1_000_000 }
