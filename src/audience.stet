// Who a book or an edition is for.
pub type Audience = students | teachers
