// What the routes that list a page at a time share.

pub type PageSize = Int where 1 <= it <= 1_000
