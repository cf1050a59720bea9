// What a terminal sends for its special keys, for tests.
pub const escape = "\x1b"
pub const ctrl_c = "\x03"
pub const backspace = "\x7f"
pub const delete = "\x1b[3~"
pub const up = "\x1b[A"
pub const down = "\x1b[B"
pub const right = "\x1b[C"
pub const left = "\x1b[D"
pub const shift_up = "\x1b[1;2A"
pub const shift_down = "\x1b[1;2B"
pub const page_down = "\x1b[6~"
pub const to_end = "\x1b[F"
