// Kinds of text that several forms share. A form shows the message that follows each `where`.
pub type ShortText = Text where it.char_count() <= 120, "Keep this to 120 characters."

pub type Note = Text where it.char_count() <= 1_000, "Keep this to 1,000 characters."

pub type Explanation = Text
  where not it.is_blank() and it.char_count() <= 1_000, "Say why, in up to 1,000 characters."
