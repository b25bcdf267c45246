// What a member promises, and on what conditions.
import ./money { Amount }
import ./names { Name }

// Adding people to a group never makes one of these false. The search depends on that, so a
// condition such as "unless my brother gives" can't be added here.
pub type Condition =
  // That member is in the group, with that much if it's set.
  | gives(name: Name, at_least: Amount?)
  | total(at_least: Amount)  // The group gives this much, counting the pledge itself.

// `account` is the Linux user who made the pledge.
pub data Pledge { amount: Amount, conditions: List<Condition>, account: Int }

// A member has one pledge at most, so nobody can be counted twice.
pub type Pledges = Map<Name, Pledge>

// Some of the members, whose pledges count together.
pub type Group = Set<Name>

// Returns whether one of the conditions is about this member.
pub fn Pledge.names(self, member: Name) -> Bool {
  @conditions.any(condition => condition is :gives(name, _) and name == member)
}

// Returns whether this is the other pledge again, with its conditions in any order or number.
pub fn Pledge.repeats(self, other: Pledge) -> Bool {
  @amount == other.amount
    and @account == other.account
    and Set.of(@conditions) == Set.of(other.conditions)
}

// Returns an old spelling of this member's name that has a pledge.
pub fn any_old_spelling(pledges: Pledges, member: Name) -> Name? {
  claim (result is none)
    == every saved, _ in pledges { not names.is_old_spelling_of(saved, member) }
  claim if result is some(saved) {
    pledges.has(saved) and names.is_old_spelling_of(saved, member)
  }

  for saved, _ in pledges {
    if names.is_old_spelling_of(saved, member) { return saved }
  }

  none
}

// Returns the old spelling that has this member's pledge, if they have none under their own name.
pub fn only_old_spelling(pledges: Pledges, member: Name) -> Name? {
  claim (result is none)
    == (pledges.has(member)
      or every saved, _ in pledges { not names.is_old_spelling_of(saved, member) })
  claim if result is some(saved) {
    pledges.has(saved) and names.is_old_spelling_of(saved, member)
  }

  if pledges.has(member) { none } else { any_old_spelling(pledges, member) }
}

pub fn Condition.describe(self) -> Text {
  match self {
    :gives(name, none) => "{name} gives"
    :gives(name, some(least)) => "{name} gives at least {money.show(least)}"
    :total(least) => "the total reaches {money.show(least)}"
  }
}

expect Condition.gives("kofi", none).describe() == "kofi gives"
expect Condition.gives("kofi", 50).describe() == "kofi gives at least 50.00"
expect Condition.total(1000).describe() == "the total reaches 1,000.00"
