// A tournament, as it's saved.

pub type Title = Text
  where not it.is_blank() and it.char_count() <= 80, "Enter a name of up to 80 characters."

pub type Description = Text where it.char_count() <= 500, "Keep this to 500 characters."

pub data Details { title: Title, description: Description }

pub data Tournament { organizer_id: Text, details: Details }
