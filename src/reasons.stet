// The reasons that supervisors put on record.

// Any reason that may be on record. Some old ones have no letter or digit.
pub type Reason = Text
  where 1 <= it.size <= 500 and not it.char_list().any(c => c.is_unsafe_to_print())

// A reason that SIGN, RELABEL or REGRADE may be given.
pub type NewReason = Reason where has_letter_or_digit(it)

pub fn has_letter_or_digit(text: Str) -> Bool { text.bytes.any(c => c.is_letter() or c.is_digit()) }
