// How many fixes the Fixes screen shows at a time.
pub const page_size = 30
