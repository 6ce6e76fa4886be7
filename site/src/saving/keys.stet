// The names under which the browser keeps things. Old saves are found by them, so they must stay.
pub const season_key = "season"
pub const best_key = "best"
pub const stamp_key = "stamp"
pub const spare_key = "spare"
