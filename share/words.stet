// The texts that people type. A form shows the message that follows each `where`.

pub type Name = Text
  where not it.is_blank() and it.char_count() <= 100, "Enter a name of up to 100 characters."

pub type Detail = Text where it.char_count() <= 200, "Keep this to 200 characters."
pub type Remark = Text where it.char_count() <= 1_000, "Keep this to 1,000 characters."

pub type Reason = Text
  where not it.is_blank() and it.char_count() <= 1_000, "Give a reason, in up to 1,000 characters."
