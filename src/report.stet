// A problem that the apprentice has found with a step. reporting.stet has what it does to a sheet.

pub type Words = Text
  where not it.is_blank() and it.char_count() <= 2_000,
    "Say what's wrong, in up to 2,000 characters."

// A job's reports are numbered from 1. The photo itself is kept in the job's record.
pub data Report { number: Int, step_id: Int, words: Words, has_photo: Bool, by: Text, at: Moment }
