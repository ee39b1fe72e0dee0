// People, bookshops and issues are known by their positions in the register's lists, which are
// never reordered.

pub type PersonId = Size
pub type ShopId = Size

// This isn't the number on the cover, which changes when an earlier issue is declared a double.
pub type IssueId = Size
