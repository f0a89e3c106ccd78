// A trip, as it's saved.

// A form shows the message that follows each `where`.
pub type CatName = Text
  where not it.is_blank() and it.char_count() <= 40, "Enter a name of up to 40 characters."

pub data Trip { owner_id: Text, cat: CatName }
