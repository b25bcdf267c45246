import random
import ./ledger { Ledger }
import ./model { Offer, Person, Target }
import ./pledges { Condition, Pledge, pledge }

test "a figure may be above the shortfall, if that brings others in" {
  pledges = Map.of_pairs([pledge("a", 90, [:total(120)]), pledge("b", 5, [:gives("c", 28)])])
  expect figure(pledges, 100, "c") == 28
  expect figure(pledges, 100, "d") == 30
  expect figure(pledges, 100, "a") == 120
}

test "it can be cheaper to do without someone who asks too much" {
  pledges = Map.of_pairs([pledge("a", 50, [:gives("c", 80)]), pledge("b", 30)])
  expect figure(pledges, 100, "c") == 70
}

test "one cent is the least figure" {
  expect figure(Map.of_pairs([pledge("a", 500, [:gives("b", none)])]), 100, "b") == 0.01
}

test "a pledge keeps its conditions, so it may have no figure" {
  pledges = Map.of_pairs([
    pledge("a", 10, [:gives("b", none)]),
    pledge("b", 10, [:gives("nobody", none)]),
    pledge("c", 10, [:gives("d", none)]),
    pledge("d", 10, [:gives("c", 500)]),
  ])
  expect figure(pledges, 100, "a") is none
  expect figure(pledges, 100, "c") == 500
}

test "the largest amounts have exact figures" {
  most = Amount.units(Int.max_value())
  expect figure(Map(), most, "a") == most
  pledges = Map.of_pairs([
    pledge("a", most, [:gives("c", most)]),
    pledge("b", most, [:gives("a", none), :total(most)]),
    pledge("c", 1, [:gives("b", none)]),
  ])
  expect figure(pledges, most, "c") == most
}

test "an old spelling has no figure, and nor has a name that has its pledge under one" {
  curly = each<Name>("n‘golo", "n’golo", "nʼgolo")
  expect figure(Map.of_pairs([pledge(curly, 5)]), 100, each(curly, "n'golo")) is none

  both = Map.of_pairs([pledge(curly, 5), pledge("n'golo", 5)])
  expect figure(both, 100, curly) is none and figure(both, 100, "n'golo") == 95

  only_named = Map.of_pairs([pledge("a", 5, [:gives(curly, none)])])
  expect figure(only_named, 100, curly) is none and figure(only_named, 100, "n'golo") == 100
}

test "finds the same figure as trying each amount on every subset" (
  goal: Target,
  offers: List<Offer>,
) {
  pledges = Map.of(offers, offer => (offer.person.member(), offer.pledge()))
  for name in Person.all.map(person => person.member()) {
    expect figure(pledges, model.whole(goal), name) == model.figure(pledges, goal, name)
  }
}

// Pledges of odd cents from up to 30 members. Most wait for others, and some for outsiders.
fn drawn_drive(seed: u64) -> Ledger {
  var rng = random.new(seed)
  size = 1 + rng.below(30)
  var ledger = Ledger.new("Well", Amount.units(1 + rng.below(size * 300)))
  for number in 0..size {
    conditions = List.filled_by(rng.below(3), _ => match rng.below(3) {
      0 => Condition.gives(numbered(rng.below(size + 3)), none)
      1 => Condition.gives(numbered(rng.below(size + 3)), Amount.units(1 + rng.below(600)))
      else => Condition.total(Amount.units(1 + rng.below(size * 400)))
    })

    offer = Pledge { amount: Amount.units(1 + rng.below(500)), conditions, account: 0 }
    if offer.names(numbered(number)) { continue }
    var next = copy ledger
    next.apply(numbered(number), :add(offer), Moment.epoch())
    if next.seal is none { ledger = next }
  }

  ledger
}

fn numbered(number: Int) -> Name { Name.of("m{number}") else panic("it's a valid name") }

// Makes or changes a pledge as a member would, and returns whether that binds them.
fn would_bind(ledger: Ledger, name: Name, cents: Int) -> Bool {
  var after = copy ledger
  current = ledger.pledges.get(name)
  offer = Pledge {
    amount: Amount.units(cents),
    conditions: current?.conditions else [],
    account: 0,
  }

  after.apply(name, if current is none { :add(offer) } else { :change(offer) }, Moment.epoch())
  expect after.binds(name) == (after.seal is not none)
  after.binds(name)
}

test "pledging a figure seals the project, and a cent less doesn't" (seed: u64) {
  ledger = drawn_drive(seed)
  for number in 0..34 {
    name = numbered(number)
    if figure(ledger.pledges, ledger.goal, name) is some(amount) {
      expect would_bind(ledger, name, amount.units)
      expect amount.units == 1 or not would_bind(ledger, name, amount.units - 1)
    } else {
      expect not would_bind(ledger, name, Int.max_value())
    }
  }
}

test "the gap has every name that needs less new money than a newcomer, in order" (seed: u64) {
  ledger = drawn_drive(seed)
  found = gap(ledger.pledges, ledger.goal)
  expect found.newcomer == figure(ledger.pledges, ledger.goal, "stranger")

  var nearer = List<(Int, Name, Amount)>()
  for name in List.filled_by(34, number => numbered(number)) {
    amount = figure(ledger.pledges, ledger.goal, name) else continue
    new_money = amount.units - (ledger.pledges.get(name)?.amount.units else 0)
    if new_money < found.newcomer.units { nearer.push((new_money, name, amount)) }
  }

  expect found.nearer
    == nearer.sorted().map(((_, name, amount)) => Prospect { name, figure: amount })
}
