// What an investor promises, and on what condition. A form shows the message after each `where`.
import text_search
import unicode
import ./amount { Amount, euros }

pub type InvestorName = Text
  where not unicode.trim(it).is_empty() and it.char_count() <= 120,
    "Enter a name of up to 120 characters."

pub type Percent = Decimal(2)

// The most that an investor will hold of the fund's final total.
pub type Limit = Percent where 0 < it <= 100, "Enter a percentage from 0.01 to 100."

pub type Wording = Text where it.char_count() <= 2_000, "Keep the wording to 2,000 characters."

// Counsel confirms these as a whole. The name is among them, or a confirmation could be passed to
// another investor by renaming this one.
pub data Terms { name: InvestorName, amount: Amount, limit: Limit?, wording: Wording = "" }

// Gives "25%" or "24.9%".
pub fn percent(share: Percent) -> Text {
  digits = "{share}"
  "{digits.strip_suffix(".00") else digits.strip_suffix("0") else digits}%"
}

pub fn limit_text(limit: Limit?) -> Text {
  if limit is some(share) { percent(share) } else { "No limit" }
}

expect [percent(10), percent(24.9), percent(0.05), percent(100)]
  == ["10%", "24.9%", "0.05%", "100%"]

// Gives "€25,000,000 with a limit of 10%".
pub fn summary(promised: Terms) -> Text {
  condition = if promised.limit is some(share) { "a limit of {percent(share)}" } else { "no limit" }
  "{euros(promised.amount.euros)} with {condition}"
}

// Two names with the same key are taken for the same investor. It has their letters and digits,
// without case, accents on Latin letters or full-width forms.
pub fn name_key(name: Str) -> Text {
  // Signs go before NFKD, which would spell ™ as TM, and again after, since it makes ⑴ into (1).
  plain = without_signs(unicode.nfkd(without_signs(name)))
  var key = "", keeps_marks = false
  for c in plain.chars {
    if unicode.mark_category(c) is not none {
      if keeps_marks { key.push_char(c) }
    } else if unicode.script(c) is :latin {
      key.add(text_search.fold("{c}"))  // NFKD leaves the stroke in ø and ł.
      keeps_marks = false
    } else {
      key.push_char(c)
      keeps_marks = unicode.is_letter(c)  // In other scripts a mark may be a vowel.
    }
  }

  unicode.name_key(key)
}

fn without_signs(text: Str) -> Text {
  var kept = ""
  for c in text.chars {
    if is_spelling(c) { kept.push_char(c) }
  }

  kept
}

// Whether it's a letter, a digit or a mark on one.
fn is_spelling(c: Char) -> Bool {
  // Unicode counts these as letters: apostrophes and lone accents, and Arabic's joining stroke.
  is_sign = c is '\u{2b9}'..='\u{2d1}' | '\u{2ec}' | '\u{2ee}' | '\u{640}'
  (unicode.is_word_char(c) or unicode.category(c) is :other_number)
    and not (is_sign or unicode.is_default_ignorable(c))
}
