// Applies a table's search and filters.
import calls
import text_search
import extra/data_table { Query, ServerPage }
import ./survey { Row }

// data_table takes seconds to read a very long search or filter.
const max_bytes = 8_000

pub fn check_is_short(query: Query) {
  claim succeeds == is_short(query)

  if max(query.search.size, query.filter.size) > max_bytes {
    fail calls.invalid("That search or filter is too long.")
  }
}

// Keeps the bugs that have every word of the search, and pass the filter on "severity".
pub fn bugs(take all: List<Row>, query: Query) -> List<Row> {
  claim every bug in result { (old all).has(bug) }
  claim if is_unfiltered(query) { result == old all }

  (words, severities) = (query.search_words(), Filter(query, "severity"))
  all.retain(bug => {
    text = "#{bug.number} {bug.title} {bug.reference}"
    severities.passes(bug.severity.name) and words.all(word => has_word(text, word))
  })

  all
}

// A word such as "#3" is a whole number, and not the start of "#30".
fn has_word(text: Str, word: Str) -> Bool {
  is_number = word.strip_prefix("#") is some(digits)
    and starts_with_digit(digits)
    and digits.bytes.all(c => c.is_digit())
  if not is_number { return text_search.contains(text, word) }
  text.split_text(word).list()[1..].any(rest => not starts_with_digit(rest))
}

fn starts_with_digit(text: Str) -> Bool { text.size > 0 and text[0].is_digit() }

expect has_word("#3 Leak", "#3") and has_word("#30 Undoes #31 and #3", "#3")
expect not has_word("#30 Leak", "#3") and not has_word("#4 Undoes #31", "#3")
expect has_word("#30 Leak", each("3", "#", "lea")) and has_word("#4 See #3rd", "#3r")

// The values that are ticked in one filter. Reading them is slow, so make one before a loop.
pub type Filter { ticked: Set<Text> }

pub fn Filter.new(query: Query, name: Str) -> Filter {
  claim if query.filter == "" { result.is_off() }
  claim every value: Text { result.has(value) == query.filter_values(name).has(value) }

  Filter { ticked: Set.of(query.filter_values(name)) }
}

pub fn Filter.is_off(self) -> Bool { @ticked.is_empty() }
pub fn Filter.has(self, value: Str) -> Bool { @ticked.has(value) }
pub fn Filter.passes(self, value: Str) -> Bool { @is_off() or @has(value) }

// data_table's own `page_of` has no claims.
pub fn page_of<T: Owned + Copy>(all: [T], query: Query) -> ServerPage<T> {
  claim result.total == all.size
  claim if has_page(query, all.size) {
    identical(result.rows, all[query.offset()..min(all.size, query.offset() + query.limit())])
  }

  query.page_of(all)
}

pub spec fn is_short(query: Query) -> Bool {
  query.search.size <= 8_000 and query.filter.size <= 8_000
}

pub spec fn is_unfiltered(query: Query) -> Bool {
  query.search_words().is_empty() and query.filter == ""
}

// Whether a list of that size has the page that's asked for. data_table ignores a huge page number,
// so the claims that use this stop at a million rows.
pub spec fn has_page(query: Query, total: Int) -> Bool { query.offset() < total <= 1_000_000 }
