// What a terminal usually sends for the keys that aren't plain characters. Enter is "\r".
pub const escape = "\x1b"
pub const up = "\x1b[A"
pub const down = "\x1b[B"
pub const right = "\x1b[C"
pub const left = "\x1b[D"
pub const home = "\x1b[H"
pub const ctrl_c = "\x03"
pub const ctrl_h = "\x08"
