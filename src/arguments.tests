test "a condition on a member is read as it was typed" {
  expect Giver.read("Kofi") == Giver { name: "kofi", at_least: none }
  expect Giver.read(" Kofi  MENSAH =300.05") == Giver { name: "kofi mensah", at_least: 300.05 }
}

test "a condition is refused whole if any of it can't be read" {
  amount = each("", "0", "-1", "1.005", "1,000", " 5", "5=6", "5 cedis", "92233720368547758.08")
  expect Giver.read("kofi={amount}") is none
  expect Giver.read(each("", "=5", "a/b=5")) is none
}

test "a name and an amount that are shown can be typed as a condition" (
  typed: Text,
  least: Amount?,
) {
  name = names.parse(typed) else return
  giver = Giver { name, at_least: least }
  expect Giver.read("{giver}") == giver
}
