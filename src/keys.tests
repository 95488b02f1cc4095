// What tests type.
pub const escape = "\x1b"
pub const clear = "\x15"      // Ctrl-U
pub const join = "\x14"       // Ctrl-T
pub const interrupt = "\x03"  // Ctrl-C
pub const up = "\x1b[A"
pub const down = "\x1b[B"
pub const end = "\x1b[F"

pub fn pasted(text: Str) -> Text { "\x1b[200~{text}\x1b[201~" }

pub fn first_key(typed: Str) -> Str {
  for key in [up, down, end] {
    if typed.starts_with(key) { return key }
  }

  typed.first_bytes(1)
}

// Whole entries as well as single keys, since random letters would never fill in a form. An entry
// goes from the running order as far as a preview or a refusal. # stands for a new name.
pub table Action     | typed: Str {
  early_signup       | "aCy\r\r9-9:20\r"
  morning_signup     | "aCy\r\r9-10\r"
  any_signup         | "aDi\r\rall day\r"
  white_signup       | "aEd\r{down}\r11-12\r"
  early_joiner       | "a#\r\r9-9:20\r{join}"
  any_joiner         | "a#\r\r9-11\r{join}"
  new_name           | "e{clear}Di\r\r\r"
  narrow_edit        | "e\r\r{clear}9:20-9:40\r"
  late_edit          | "e\r\r{clear}9:20-10\r"
  freer_edit         | "e\r\r{clear}9-11\r"
  freer_last_in_line | "l{end}e\r\r{clear}9-11\r"
  removal            | "lx"
  later_start        | "d\r\r\r{clear}9:20-10 Grey\r"
  earlier_end        | "d\r\r\r{clear}9-9:40 grey\r"
  later_end          | "d\r\r\r{clear}9-10:20 GREY\r"
  later_day          | "d\r\r\r{clear}9:20-11 grey\r"
  longer_day         | "d\r\r\r{clear}8-11 GREY\r"
  longest_day        | "d\r\r\r{clear}8-12 Grey\r"
  white_first        | "d\r\r\r{clear}8-9 White, 9-10 Grey\r"
  long_slots         | "d\r\r{clear}30\r\r"
  confirmation       | "c"
  cancellation       | "x"
  next_cancellation  | "{down}x"
  undo               | "u"
  flexible           | "f"
  yes                | "y"
  enter              | "\r"
  back               | escape
  previous_row       | up
  next_row           | down
  last_row           | end
}

// Returns the keys for this step of a script, which names its newcomer P0, P1 and so on.
pub fn Action.typed_at(self, step: Int) -> Text { @typed.replace("#", "P{step}") }

// Each kind of change to Ann and Bob's day. All of them fit.
pub const fitting_changes: [Action] = [
  :early_signup,
  :morning_signup,
  :new_name,
  :narrow_edit,
  :confirmation,
  :cancellation,
  :later_start,
]

pub type FittingChange = Action where fitting_changes.has(it)

// Returns the keys that make the change and accept it. The two signups get different answers.
pub fn accepted(change: FittingChange) -> Text {
  answer = match change {
    :early_signup => "f"
    :morning_signup => "c"
    else => "y"
  }

  "{change.typed}{answer}"
}
