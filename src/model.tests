// A slow, plain version of the rules, written from SPEC.md, and small pledges to try it on. It
// calls none of the program's logic.
import ./money { Amount }
import ./names { Name }
import ./pledges { Condition, Group, Pledge, Pledges }

// Few people and small amounts make cycles, ties and exact totals common.
pub type Person = ama | kofi | esi | yaw | abena
pub type Small = Int where 1 <= it <= 4
pub type Target = Int where 1 <= it <= 12
pub type Wish = gives(Person, Small?) | total(Target)
pub data Offer { person: Person, amount: Small, first: Wish?, second: Wish? }

pub fn Person.member(self) -> Name { Name.of(@name) else panic("it's a plain word") }

pub fn whole(amount: Int) -> Amount { Amount.units(amount * 100) }

pub fn Offer.pledge(self) -> Pledge {
  var conditions = List<Condition>()
  for wish in [@first, @second] {
    match wish {
      some(:gives(person, least)) =>
        conditions.push(:gives(person.member(), least.map(n => whole(n))))
      some(:total(least)) => conditions.push(:total(whole(least)))
      none => {}
    }
  }

  Pledge { amount: whole(@amount), conditions, account: 0 }
}

pub fn cents_from(pledges: Pledges, members: [Name]) -> Int {
  members.sum(name => pledges[name].amount.units)
}

fn is_content(pledges: Pledges, members: [Name]) -> Bool {
  members.all(name => pledges[name].conditions.all(condition => match condition {
    :gives(other, none) => members.has(other)
    :gives(other, some(least)) => members.has(other) and pledges[other].amount >= least
    :total(least) => cents_from(pledges, members) >= least.units
  }))
}

// Tries every subset, and keeps the biggest one in which everybody's conditions are met.
pub fn best_group(pledges: Pledges) -> Group {
  var subsets: List<List<Name>> = [[]]
  for name, _ in pledges { subsets += subsets.map(subset => subset + [name]) }
  best = subsets.filter(subset => is_content(pledges, subset)).max_by(subset => subset.size)
    else panic("the empty group is always content")
  Set.of(best)
}
