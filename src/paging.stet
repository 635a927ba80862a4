// The query that each list takes.
import server/http

pub type PageSize = Int where 1 <= it <= 100

// `from` is the `next` of the page before.
pub data Wanted { from: Text = "", limit: PageSize = 20 }
pub Wanted is http.Query
