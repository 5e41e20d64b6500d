fn typed(text: Str) -> Int? { Amount.read(text)?.euros }

test "an amount can be typed in full or in short" {
  expect typed(each("25000000", "25,000,000", "25 000 000", " €25,000,000 ")) == 25_000_000
  expect typed(each("25m", "25 M", "25000k", "0.025bn", "€ 25.0m")) == 25_000_000
  expect typed("12.345678m") == 12_345_678
  expect typed("1") == 1 and typed("100bn") == 100_000_000_000
}

test "an amount that's pasted from a document may have any kind of space" {
  gap = each("\u{a0}", "\u{2009}", "\u{202f}")
  expect typed(each("25{gap}000{gap}000", "€{gap}25{gap}m{gap}")) == 25_000_000
  expect typed("25{gap}00") is none
}

test "an amount that could be misread is refused" {
  expect typed(each("25.000", "25,00", "2,5m", "2,500m", "2500,000", ",250", "1.0005k")) is none
}

test "a point that could be a thousands separator is refused before k and m too" {
  expect typed(each("1.500m", "250.000k", "2.500 K")) is none
  expect typed("1.5m") == 1_500_000 and typed("1.250bn") == 1_250_000_000
}

test "an amount that's out of range, or isn't a number, is refused" {
  expect typed(each("0", "-5m", "100,000,000,001", "9999999999999bn", "", "m", "ten")) is none
}

test "an amount reads back as it's shown" (amount: Amount) {
  expect Amount.read("{amount}") == amount
}

// What people could mean by two runs of digits with a mark between them, times `size`. The mark is
// a decimal one to some of them, and separates thousands to others.
fn readings(before: Int, after: Int, places: Int, size: Int) -> List<Int> {
  (digits, scale) = (before * 10.pow(places) + after, 10.pow(places))
  var found = List<Int>()
  if digits * size % scale == 0 and (size > 1 or places <= 2) { found.push(digits * size / scale) }
  if places == 3 and before > 0 { found.push(digits * size) }
  found.filter(euros => 1 <= euros <= 100_000_000_000)
}

test "an amount is only accepted as the one thing that it could mean" {
  (suffix, size) = each(("", 1), ("k", 1_000), ("m", 1_000_000), ("bn", 1_000_000_000))
  (mark, places) = (each(".", ","), each(1..=4))
  for before in [0, 1, 25, 100, 101, 999] {
    for after in 0..10.pow(places) {
      text: Text = "{before}{mark}{after.zero_pad(places)}{suffix}"
      meanings = readings(before, after, places, size)
      if typed(text) is some(euros) { expect (text, meanings) == (text, [euros]) }

      // The forms that the page suggests have to work.
      is_suggested = if mark == "." { size > 1 } else { size == 1 and places == 3 }
      if is_suggested and meanings is [only] { expect (text, typed(text)) == (text, some(only)) }
    }
  }
}
