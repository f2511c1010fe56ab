// The query strings that several routes take.
import time { Date }
import server/http

pub type PageSize = Int where 1 <= it <= 200
pub data Paging is http.Query { from: Text = "", limit: PageSize = 50 }

pub data WantedDay is http.Query { day: Date? }
