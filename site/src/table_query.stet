// What the grid and Jobs ask the server for, from the parameters in their addresses.
import extra/data_table { Query }

// There's no sort, so that a warning is never sorted out of sight. A screen calls this for its
// awaited query and again for its table, since an awaited query can't use a live value.
pub fn unsorted_query(search: Str, filter: Str, page: Int, page_size: Int) -> Query {
  Query { search, filter, page, page_size }
}
