// Sums of money, as people type them and read them.
import unicode

pub type Euros = Int where 1 <= it <= 100_000_000_000

// An amount that someone has entered. It has a type of its own so that a field can read "25m".
pub data Amount { euros: Euros }

pub Amount is Shown {
  fn text(self) -> Text { @euros.with_commas() }
}

pub Amount is FromText {
  misfit = "must be whole euros, such as 25,000,000 or 25m, up to 100bn"

  fn read(text: Str) -> Amount? {
    typed = unicode.words(text).join(" ").lower_ascii()
    number = (typed.strip_prefix("€") else typed).trim()
    Amount { euros: try Euros.of(try read_euros(number)) }
  }
}

// Six places are enough to write any number of euros in millions.
type Multiple = Decimal(6)

const suffixes: List<(Text, Int)> = [("k", 1_000), ("m", 1_000_000), ("bn", 1_000_000_000)]

fn read_euros(number: Str) -> Int? {
  for (suffix, size) in suffixes {
    multiple = number.strip_suffix(suffix) else continue
    return read_multiple(multiple.trim(), size)
  }

  read_grouped(number)
}

fn read_multiple(multiple: Str, size: Int) -> Int? {
  millionths = try (try Multiple.read(multiple)).units.checked_mul(size)
  if millionths % 1_000_000 != 0 { return none }
  whole_euros = millionths / 1_000_000

  // To much of Europe, 1.500m is fifteen hundred million. Nobody means that by 0.025bn or 1.250bn.
  looks_grouped = multiple.cut('.').1?.size == 3 and whole_euros >= size
  if looks_grouped and Euros.of(whole_euros * 1_000) is not none { none } else { whole_euros }
}

// Reads digits that may be in groups of three. A comma anywhere else might be meant as a decimal
// mark, and a point as a separator, so those are refused and not guessed at.
fn read_grouped(number: Str) -> Int? {
  spaced = number.replace(",", " ")
  groups = spaced.split(' ').list()
  if groups.size > 1 and number.starts_with("0") { return none }
  for i, group in groups {
    fits = if i > 0 { group.size == 3 } else { groups.size == 1 or 1 <= group.size <= 3 }
    if not fits { return none }
  }

  groups.join("").parse_digits(10)
}

// Gives "€25,000,000".
pub fn euros(amount: Int) -> Text { "€{amount.with_commas()}" }
