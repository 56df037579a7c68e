// The query of a route that sends a list in pages.
import server/http

pub type PageSize = Int where 1 <= it <= 200

// `from` is the last page's `next`.
pub data Wanted is http.Query { from: Text = "", limit: PageSize = 50 }
