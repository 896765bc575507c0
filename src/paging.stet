// How a client asks for a page of a list, and what it gets.
import json { Json }
import server/http
import server/store

pub type PageSize = Int where 1 <= it <= 200

pub data Paging { cursor: Text = "", limit: PageSize = 50 }
pub Paging is http.Query

// `next` is the cursor of the following page, and null on the last.
pub data Listing<Item: Owned> { items: List<Item>, next: Text? }
pub Listing<Item: Json> is Json { writes_null = true }

pub fn Listing.new(take page: store.Page<Item>) -> Listing<Item> {
  Listing { items: take page.items, next: take page.next }
}
