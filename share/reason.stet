// The reasons that counsel gives for an objection, and an admin for an annulment.

// A `where` only takes a literal as its message, so change the two below along with this. Neither
// type can refine the other, since they refuse a blank reason in different words.
const longest = 1_000

pub type Reason = Text
  where not it.is_blank() and it.char_count() <= longest, "Give a reason of up to 1,000 characters."

pub type AnnulmentReason = SavedReason
  where it.char_count() <= longest, "Give a reason of up to 1,000 characters."

// This has no limit, since earlier releases saved annulments' reasons of any length.
pub type SavedReason = Text where not it.is_blank(), "Give a reason."
