// What every list shares.
import server/http

pub type PageSize = Int where 1 <= it <= 200

pub const usual_size: PageSize = 50

// `from` is the `next` of the page before.
pub data WantedPage { from: Text = "", limit: PageSize = usual_size }
pub WantedPage is http.Query
