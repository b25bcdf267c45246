import ./model { Offer }
import ./pledges { Pledge, pledge }

fn members(offers: [(Name, Pledge)]) -> List<Name> {
  largest_group(Map.of_pairs(offers)).keys().sorted()
}

test "no pledges make an empty group" { expect members([]).is_empty() }

test "people who depend only on each other stay in" {
  expect members([pledge("a", 1, [:gives("b", none)]), pledge("b", 1, [:gives("a", none)])])
    == ["a", "b"]
  expect members([pledge("a", 1, [:total(3)]), pledge("b", 2, [:total(3)])]) == ["a", "b"]
}

test "a pledge that's set aside takes those who need it along" {
  expect members([
    pledge("a", 10, [:gives("nobody", none)]),
    pledge("b", 10, [:gives("a", none)]),
    pledge("c", 10, [:total(30)]),
    pledge("d", 10, [:total(10)]),
  ]) == ["d"]
}

test "one cent decides" {
  expect members([pledge("a", 1, [:gives("b", 5)]), pledge("b", 5)]) == ["a", "b"]
  expect members([pledge("a", 1, [:gives("b", 5.01)]), pledge("b", 5)]) == ["b"]
  expect members([pledge("a", 1, [:total(6.01)]), pledge("b", 5)]) == ["b"]
}

test "the largest amounts add up exactly" {
  most = Amount.units(Int.max_value())
  pledges = Map.of_pairs([pledge("a", most), pledge("b", most, [:total(most)])])
  expect total_of(pledges, largest_group(pledges)) == i128(Int.max_value()) * 2
}

test "finds the same group as trying every subset" (offers: List<Offer>) {
  pledges = Map.of(offers, offer => (offer.person.member(), offer.pledge()))
  expect largest_group(pledges) == model.best_group(pledges)
}
