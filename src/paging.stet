// The query and the reply of every route that lists rows a page at a time.
import json { Json }
import server/http
import server/store

pub type PageSize = Int where 1 <= it <= 1_000

// `from` is the previous page's `next`.
pub data Wanted { from: Text = "", limit: PageSize = 100 }
pub Wanted is http.Query

data Listing<T> { items: List<T>, next: Text? }
Listing<T: Json> is Json { writes_null = true }

pub fn respond<T: Json + Owned>(take page: store.Page<T>) -> http.Response {
  http.json_of(200, Listing { items: page.items, next: page.next })
}
