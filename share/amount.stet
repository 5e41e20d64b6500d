// Sums of money, as people type them and read them.

pub type Euros = Int where 1 <= it <= 100_000_000_000

// An amount that someone has entered. It has a type of its own so that a field can read "25m".
pub data Amount { euros: Euros }

pub Amount is Shown {
  fn text(self) -> Text { @euros.with_commas() }
}

pub Amount is FromText {
  misfit = "must be whole euros, such as 25,000,000 or 25m, up to 100bn"

  fn read(text: Str) -> Amount? {
    typed = text.trim().lower_ascii()
    number = (typed.strip_prefix("€") else typed).trim()
    Amount { euros: try Euros.of(try read_euros(number)) }
  }
}

// Six places are enough to write any number of euros in millions.
type Multiple = Decimal(6)

const suffixes: List<(Text, Int)> = [("k", 1_000), ("m", 1_000_000), ("bn", 1_000_000_000)]

fn read_euros(number: Str) -> Int? {
  for (suffix, size) in suffixes {
    multiple = number.strip_suffix(suffix) else continue
    millionths = try (try Multiple.read(multiple.trim())).units.checked_mul(size)
    return if millionths % 1_000_000 == 0 { millionths / 1_000_000 } else { none }
  }

  read_grouped(number)
}

// Reads digits that may be in groups of three. A comma anywhere else might be meant as a decimal
// mark, and a point as a separator, so those are refused and not guessed at.
fn read_grouped(number: Str) -> Int? {
  spaced = number.replace(",", " ")
  groups = spaced.split(' ').list()
  for i, group in groups {
    fits = if i > 0 { group.size == 3 } else { groups.size == 1 or 1 <= group.size <= 3 }
    if not fits { return none }
  }

  groups.join("").parse_digits(10)
}

// Gives "€25,000,000".
pub fn euros(amount: Int) -> Text { "€{amount.with_commas()}" }
