test "a condition on a member is read as it was typed" {
  expect Giver.read("Kofi") == Giver { name: "kofi", at_least: none }
  expect Giver.read(" Kofi  MENSAH =300.05") == Giver { name: "kofi mensah", at_least: 300.05 }
}

test "a condition is refused whole if any of it can't be read" {
  amount = each("", "0", "-1", "1.005", "1,000", " 5", "5=6", "5 cedis", "92233720368547758.08")
  expect Giver.read("kofi={amount}") is none
  expect Giver.read(each("", "=5", "a/b=5")) is none
}

test "a name and an amount that are shown can be typed as a condition" (
  typed: Text,
  least: Amount?,
) {
  name = names.parse(typed) else return
  giver = Giver { name, at_least: least }
  expect Giver.read("{giver}") == giver
}

// Every text of up to `size` of these characters, including the empty one.
fn texts(keys: Str, size: Int) -> List<Text> {
  if size == 0 { return [""] }
  [""] + texts(keys, size - 1).flat_map(rest => keys.char_list().map(key => "{key}{rest}"))
}

// Every place on the command line that takes an amount, which goes at the #.
table Place    | words: Str {
  goal         | "open Well --goal=#"
  pledge       | "pledge --unconditional -- ama #"
  change       | "change --unconditional -- ama #"
  pledge_giver | "pledge ama 1 --if=kofi=#"
  change_giver | "change ama 1 --if=kofi=#"
  pledge_total | "pledge ama 1 --if-total=#"
  change_total | "change ama 1 --if-total=#"
  limit        | "fill ama --up-to=#"
  new_goal     | "goal -- #"
}

// This is none if the command line is refused.
fn Place.amount_read(self, typed: Str) -> Text? {
  line = @words.replace("#", typed)
  command = cli.parse<Command>("iwill", line.words().list()) catch _ { return none }
  if command is :open(_, open) { return "{open.goal}" }
  if command is :fill(_, fill) { return "{fill.limit}" }
  if command is :goal(goal, _) { return "{goal}" }
  :pledge(_, amount, terms) | :change(_, amount, terms) = command else panic("it has an amount")
  if terms.total is some(least) { return "{least}" }
  if terms.givers is [giver] { return "{try giver.at_least}" }
  "{amount}"
}

test "wherever it's typed, an amount is digits with two decimal places at most, and nothing else" {
  place = each(Place.all)
  var meanings = Map<Text, Text>()
  for whole in texts("05", 5) {
    units = whole.to_int() else 0
    if units > 0 { meanings[whole] = "{units}.00" }
    for cents in texts("05", 2) {
      meaning = "{units}.{cents.pad_end(2, '0')}"
      if meaning != "0.00" { meanings["{whole}.{cents}"] = meaning }
    }
  }

  misread = texts("05.,e+-", 5).filter(typed => place.amount_read(typed) != meanings.get(typed))
  expect misread == []
}
