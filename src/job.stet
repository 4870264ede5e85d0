// A repair on one van, and the people who are on it.

pub type Title = Text
  where not it.is_blank() and it.char_count() <= 120, "Enter a title of up to 120 characters."

pub type Van = Text
  where not it.is_blank() and it.char_count() <= 120, "Say which van, in up to 120 characters."

pub type Note = Text where it.char_count() <= 2_000, "Keep this to 2,000 characters."

pub data Details { title: Title, van: Van, notes: Note = "" }

pub data Crew { mentor_id: Text, apprentice_id: Text? }
  where apprentice_id != mentor_id, "The mentor and the apprentice have to be different people."

pub data Job { id: Text, details: Details, crew: Crew, started_at: Moment }
