// The paper that the sheets are printed on.

pub const page_width = 80  // in characters
