// The query of a route that sends a list in pages. `from` is the previous page's `next`.
import server/http

pub type PageSize = Int where 1 <= it <= 200
pub data Wanted is http.Query { from: Text = "", limit: PageSize = 50 }
