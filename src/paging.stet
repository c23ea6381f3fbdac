// How long lists are sent.
import server/http

pub type PageSize = Int where 1 <= it <= 200

// The query of a route that sends a list in pages. `from` is the previous page's `next`.
pub data Wanted is http.Query { from: Text = "", limit: PageSize = 50 }

// For a route whose client can't ask for less. It also has to write its JSON inside
// `database.read`, since a request is stopped after 250 ms of work anywhere else.
pub const unpaged = http.Options { memory: 1 << 30 }
