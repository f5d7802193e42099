// What a terminal sends for each key that the tests press. Enter is \r, and Tab is \t.

pub const up = "\x1b[A"
pub const down = "\x1b[B"
pub const left = "\x1b[D"
pub const home = "\x1b[H"
pub const end = "\x1b[F"
pub const backspace = "\x7f"
pub const delete = "\x1b[3~"
pub const page_down = "\x1b[6~"
pub const escape = "\x1b"
pub const alt_k = "\x1bk"
pub const ctrl_c = "\x03"
pub const ctrl_n = "\x0e"
pub const ctrl_o = "\x0f"
pub const ctrl_q = "\x11"
pub const ctrl_r = "\x12"
pub const ctrl_s = "\x13"
pub const ctrl_t = "\x14"
pub const ctrl_x = "\x18"

pub const clear_field = "\x15"

pub fn pasted(text: Str) -> Text { "\x1b[200~{text}\x1b[201~" }
