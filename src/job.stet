// A repair on one van, and the people who are on it.
import ./sheet { Sheet }
import ./step { Note, Title, Version }

pub type Van = Text
  where not it.is_blank() and it.char_count() <= 120, "Say which van, in up to 120 characters."

pub data Details { title: Title, van: Van, notes: Note = "" }

pub data Crew { mentor_id: Text, apprentice_id: Text? }
  where apprentice_id != mentor_id, "The mentor and the apprentice have to be different people."

pub data Job { id: Text, details: Details, crew: Crew, started_at: Moment, sheet: Sheet = Sheet() }

// What a decision is made on. The page sends it back, and it's refused if the step has changed.
pub data Target { job_id: Text, version: Version }

// A step's photos as one person's screen showed them, which an approval sends back. It's how often
// anyone else had added or removed one.
pub data PhotoVersion { changes_by_others: Int }
