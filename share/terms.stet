// What an investor promises, and on what condition. A form shows the message after each `where`.
import unicode
import ./amount { Amount, euros }

pub type InvestorName = Text
  where not unicode.trim(it).is_empty() and it.char_count() <= 120,
    "Enter a name of up to 120 characters."

pub type Percent = Decimal(2)

// The most that an investor will hold of the fund's final total.
pub type Limit = Percent where 0 < it <= 100, "Enter a percentage from 0.01 to 100."

pub type Wording = Text where it.char_count() <= 2_000, "Keep the wording to 2,000 characters."

// Counsel confirms these as a whole. The name is among them, or a confirmation could be passed to
// another investor by renaming this one.
pub data Terms { name: InvestorName, amount: Amount, limit: Limit?, wording: Wording = "" }

// Gives "25%" or "24.9%".
pub fn percent(share: Percent) -> Text {
  digits = "{share}"
  "{digits.strip_suffix(".00") else digits.strip_suffix("0") else digits}%"
}

pub fn limit_text(limit: Limit?) -> Text {
  if limit is some(share) { percent(share) } else { "No limit" }
}

expect [percent(10), percent(24.9), percent(0.05), percent(100)]
  == ["10%", "24.9%", "0.05%", "100%"]

// Gives "€25,000,000 with a limit of 10%".
pub fn summary(promised: Terms) -> Text {
  condition = if promised.limit is some(share) { "a limit of {percent(share)}" } else { "no limit" }
  "{euros(promised.amount.euros)} with {condition}"
}

// Two names with the same key are taken for the same investor. A name that's pasted from a document
// may have any kind of space in it, or a character that doesn't show.
pub fn name_key(name: Str) -> Text {
  var visible = ""
  for c in name.chars {
    if shows(c) { visible.push_char(c) }
  }

  unicode.name_key(visible)
}

fn shows(c: Char) -> Bool {
  // The last two are the braille blank, and the placeholder that a pasted picture leaves.
  not (c.is_space()
    or unicode.is_default_ignorable(c)
    or unicode.category(c) is :control | :format
    or c is '\u{2800}' | '\u{fffc}')
}
