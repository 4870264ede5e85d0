// A problem that the apprentice has found with a step, and the mentor's answer. reporting.stet has
// what they do to a sheet.
import ./step { Note, Title }

pub type Words = Text
  where not it.is_blank() and it.char_count() <= 2_000,
    "Say what's wrong, in up to 2,000 characters."

// A job's reports are numbered from 1. The photo itself is kept in the job's record.
pub data Report { number: Int, step_id: Int, words: Words, has_photo: Bool, by: Text, at: Moment }

pub type Grounds = Text
  where not it.is_blank() and it.char_count() <= 2_000, "Give a reason, in up to 2,000 characters."

// A new step, which the reported one will cover.
pub data Repair { title: Title, instructions: Note = "" }

pub type Remedy = go_ahead | rework | repair_first(Repair)

pub data Answer { remedy: Remedy, reason: Grounds }
