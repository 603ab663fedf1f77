// Lists are sent a page at a time. A client passes a page's `next` as `?from=` to get the rest.
import json { Json }
import server/http
import server/store

pub type PageSize = Int where 1 <= it <= 200

pub data Paging is http.Query { from: Text = "", limit: PageSize = 50 }

pub data Page<T: Owned> { items: List<T>, next: Text? }
pub Page<T: Json> is Json { writes_null = true }

pub fn Page.of(take page: store.Page<T>) -> Page<T> { Page { items: page.items, next: page.next } }
