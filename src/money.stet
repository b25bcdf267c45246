// Amounts of money, in whichever currency the association uses.

pub type Money = Decimal(2)
pub type Amount = Money where it > 0, "has to be more than 0"

// A sum of amounts, in cents. It's this wide so that no member's pledge, however large, can make
// the total overflow for everyone else.
pub type Total = i128

// Returns the amount that someone typed. `Money.read` alone would take "5.000", which is five
// thousand in much of the world, for 5, and "5e5" for 500,000.
pub fn parse(typed: Str) -> Amount? {
  claim if result is some(amount) { Money.read(typed) == amount }

  if not typed.bytes.all(byte => byte.is_digit() or byte == '.') { return none }
  if typed.cut('.').1 is some(cents) and cents.size > 2 { return none }
  Amount.of(try Money.read(typed))
}

pub fn show(amount: Money) -> Text { amount.text().with_commas() }

pub fn show_total(total: Total) -> Text {
  require total >= 0

  "{total / 100}.{Int(total % 100).zero_pad(2)}".with_commas()
}

expect show(1234.5) == "1,234.50"
expect show_total(0) == "0.00"
expect show_total(i128(Int.max_value()) * 2) == "184,467,440,737,095,516.14"

test "a total of one amount looks like that amount" (amount: Amount) {
  expect show_total(amount.units) == show(amount)
}

// The claims on notices and on `status` take `show` on trust.
test "an amount is shown to the cent" (amount: Amount) {
  expect show(amount).replace(",", "") == "{amount.units / 100}.{(amount.units % 100).zero_pad(2)}"
}
