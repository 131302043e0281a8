// Long lists are sent a page at a time.
import json { Json }
import server/store

pub type PageSize = Int where 1 <= it <= 1000

// A client passes `next` as `from` to get the page after this one.
pub data Page<T> { items: List<T>, next: Text? }
pub Page<T: Json> is Json { writes_null = true }

pub fn of<T: Owned>(take page: store.Page<T>) -> Page<T> {
  Page { items: page.items, next: page.next }
}
