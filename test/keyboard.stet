// What a terminal sends for the keys that aren't letters. The script here and the tests in src/
// share these.

pub const enter = "\r"
pub const escape = "\x1b"
pub const up = "\x1b[A"
pub const down = "\x1b[B"
pub const right = "\x1b[C"
pub const left = "\x1b[D"
pub const ctrl_c = "\x03"
pub const ctrl_l = "\x0c"
