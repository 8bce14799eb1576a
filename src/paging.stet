// Lists are sent in pages.
import json { Json }

pub type PageSize = Int where 1 <= it <= 200

// A client passes `next` as `?from=` to get the following page.
pub data Page<T> { items: List<T>, next: Text? }
pub Page<T: Json> is Json { writes_null = true }
