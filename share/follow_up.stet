// A manager's own plans for an investor. They're no part of the terms, so counsel doesn't review
// them.
import time

pub type Line = Text where it.char_count() <= 200, "Keep this to 200 characters."

pub data FollowUp { contact: Line = "", next_step: Line = "", due: time.Date? = none }
