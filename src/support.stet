// What it means for pledges to support each other. The claims are stated in these terms, and the
// program's own code uses none of them, so that one slip can't change both.
import ./money { Amount }
import ./names { Name }
import ./pledges { Condition, Group, Pledge, Pledges }

// What the group gives together, in cents.
pub spec fn given(pledges: Pledges, group: Group) -> Int {
  pledges.entry_list().sum(entry => if group.has(entry.key) { entry.value.amount.units } else { 0 })
}

pub spec fn holds(condition: Condition, pledges: Pledges, group: Group) -> Bool {
  match condition {
    :gives(name, none) => group.has(name) and pledges.has(name)
    :gives(name, some(least)) =>
      group.has(name) and pledges.has(name) and pledges[name].amount >= least
    :total(least) => given(pledges, group) >= least.units
  }
}

// One of the pledge's conditions is that this member gives.
pub spec fn depends_on(pledge: Pledge, member: Name) -> Bool {
  any condition in pledge.conditions {
    match condition {
      :gives(name, _) => name == member
      :total(_) => false
    }
  }
}

// The two make the same promise from the same account, however their conditions are listed.
pub spec fn is_same_promise(first: Pledge, second: Pledge) -> Bool {
  first.amount == second.amount and first.account == second.account and every condition: Condition {
    first.conditions.has(condition) == second.conditions.has(condition)
  }
}

// This member has a pledge, and the group meets all of its conditions.
pub spec fn is_satisfied(name: Name, pledges: Pledges, group: Group) -> Bool {
  pledges.has(name)
    and every condition in pledges[name].conditions { holds(condition, pledges, group) }
}

// The group needs nobody outside it.
pub spec fn supports_itself(pledges: Pledges, group: Group) -> Bool {
  every name in group { is_satisfied(name, pledges, group) }
}

// The group has everyone who is in any group that supports itself.
pub spec fn leaves_nobody_out(pledges: Pledges, group: Group) -> Bool {
  every rival: Group {
    if supports_itself(pledges, rival) {
      every name in rival { group.has(name) }
    }
  }
}

// This member is in some group that supports itself.
pub spec fn can_be_in(pledges: Pledges, name: Name) -> Bool {
  any group: Group { supports_itself(pledges, group) and group.has(name) }
}

pub spec fn nobody_can_fund(pledges: Pledges, goal: Amount) -> Bool {
  every rival: Group {
    if supports_itself(pledges, rival) { given(pledges, rival) < goal.units }
  }
}

// The next terms are about one giver who pledges `cents`, while every other pledge stays as it is.
// The giver is none for a newcomer.

pub spec fn pledged_by(pledges: Pledges, giver: Name?) -> Int {
  if giver is some(name) and pledges.has(name) { pledges[name].amount.units } else { 0 }
}

pub spec fn given_with(pledges: Pledges, group: Group, giver: Name?, cents: Int) -> Int {
  given(pledges, group) - pledged_by(pledges, giver) + cents
}

pub spec fn holds_with(
  condition: Condition,
  pledges: Pledges,
  group: Group,
  giver: Name?,
  cents: Int,
) -> Bool {
  match condition {
    :gives(name, least) => if name == giver {
      cents >= (least?.units else 1)
    } else {
      holds(condition, pledges, group)
    }
    :total(least) => given_with(pledges, group, giver, cents) >= least.units
  }
}

// The group is made of pledges, and has the giver's if there is one, so its conditions count too.
pub spec fn has_giver(pledges: Pledges, group: Group, giver: Name?) -> Bool {
  (every member in group { pledges.has(member) })
    and if giver is some(name) and pledges.has(name) { group.has(name) }
}

pub spec fn supports_itself_with(pledges: Pledges, group: Group, giver: Name?, cents: Int) -> Bool {
  every member, pledge in pledges {
    if group.has(member) {
      every condition in pledge.conditions { holds_with(condition, pledges, group, giver, cents) }
    }
  }
}

pub spec fn funds_with(
  pledges: Pledges,
  goal: Amount,
  group: Group,
  giver: Name?,
  cents: Int,
) -> Bool {
  cents > 0
    and has_giver(pledges, group, giver)
    and supports_itself_with(pledges, group, giver, cents)
    and given_with(pledges, group, giver, cents) >= goal.units
}

pub spec fn would_seal(pledges: Pledges, goal: Amount, giver: Name?, cents: Int) -> Bool {
  any group: Group { funds_with(pledges, goal, group, giver, cents) }
}

// This amount would seal the project and no smaller one would. If it's none, no amount would.
pub spec fn is_figure(pledges: Pledges, goal: Amount, giver: Name?, figure: Amount?) -> Bool {
  (if figure is some(amount) { would_seal(pledges, goal, giver, amount.units) })
    and every cents: Int {
      if would_seal(pledges, goal, giver, cents) {
        figure is some(amount) and amount.units <= cents
      }
    }
}

// One step of the search. Someone whom this group can't satisfy is in no group that supports
// itself, because all such groups lie within this one, and fewer people never meet more conditions.
pub proof fn setting_aside(pledges: Pledges, before: Group, after: Group, name: Name) {
  require pledges.has(name), before.has(name), not is_satisfied(name, pledges, before)
  require every member: Name { after.has(member) == (before.has(member) and member != name) }
  require leaves_nobody_out(pledges, before)
  claim leaves_nobody_out(pledges, after)
  claim given(pledges, after) == given(pledges, before) - pledges[name].amount.units
}

// So if the largest group falls short of the goal, there's no need to try any other.
pub proof fn largest_gives_most(pledges: Pledges, largest: Group) {
  require leaves_nobody_out(pledges, largest)
  claim every rival: Group {
    if supports_itself(pledges, rival) { given(pledges, rival) <= given(pledges, largest) }
  }
}

pub proof fn leaving(pledges: Pledges, before: Group, after: Group, name: Name) {
  require pledges.has(name), before.has(name)
  require every member: Name { after.has(member) == (before.has(member) and member != name) }
  claim given(pledges, after) == given(pledges, before) - pledges[name].amount.units
}

pub proof fn fewer_give_less(pledges: Pledges, group: Group) {
  claim every rival: Group {
    if every member in rival { group.has(member) } {
      given(pledges, rival) <= given(pledges, group)
    }
  }
}

pub spec fn conditions_of(pledges: Pledges, name: Name) -> [Condition] {
  if pledges.has(name) { pledges[name].conditions } else { [] }
}

// The one difference is that this name now pledges `cents`, on the conditions that it had.
pub spec fn differs_by(before: Pledges, after: Pledges, name: Name, cents: Int) -> Bool {
  after.get(name) is some(pledge)
    and pledge.amount.units == cents
    and pledge.conditions == conditions_of(before, name)
    and (every other: Name { other == name or after.get(other) == before.get(other) })
    and every group: Group {
      given(after, group)
        == if group.has(name) {
          given_with(before, group, name, cents)
        } else {
          given(before, group)
        }
    }
}

pub spec fn funds(pledges: Pledges, goal: Amount, group: Group) -> Bool {
  supports_itself(pledges, group) and given(pledges, group) >= goal.units
}

// `would_seal` is about what really happens when the pledge is made.
pub proof fn pledging(before: Pledges, after: Pledges, goal: Amount, name: Name, cents: Int) {
  require differs_by(before, after, name, cents)
  claim would_seal(before, goal, name, cents)
    == any group: Group { group.has(name) and funds(after, goal, group) }

  // Unless the project was funded already, it can't be sealed without this name.
  claim if nobody_can_fund(before, goal) {
    every group: Group {
      if funds(after, goal, group) { group.has(name) }
    }
  }

  prove every group: Group {
    if funds_with(before, goal, group, name, cents) {
      any joined: Group { joined.has(name) and funds(after, goal, joined) }
    }
  } by {
    spec joined = pledgers_among(after, group, name)
    same_group(before, after, goal, name, cents, group, joined)
  }

  prove every group: Group {
    if group.has(name) and funds(after, goal, group) { would_seal(before, goal, name, cents) }
  } by {
    spec was = pledgers_among(before, group, name)
    same_group(before, after, goal, name, cents, was, group)
  }

  prove every group: Group {
    if not group.has(name) and funds(after, goal, group) { funds(before, goal, group) }
  } by {
    prove given(after, group) == given(before, group)
    prove every condition: Condition {
      holds(condition, after, group) == holds(condition, before, group)
    }
  }
}

// Those with a pledge, out of the group and this name. It isn't a spec function, since those can't
// build a Set.
fn pledgers_among(pledges: Pledges, group: Group, name: Name) -> Group {
  claim never panics
  claim terminates
  claim every member: Name {
    result.has(member) == (pledges.has(member) and (member == name or group.has(member)))
  }

  var members = Set<Name>()
  for member, _ in pledges {
    invariant members.size + _rest.size() <= pledges.size

    if member == name or group.has(member) { members.add(member) }
  }

  members
}

proof fn same_group(
  before: Pledges,
  after: Pledges,
  goal: Amount,
  name: Name,
  cents: Int,
  was: Group,
  group: Group,
) {
  require differs_by(before, after, name, cents)
  require group.has(name), was.has(name) == before.has(name)
  require every member: Name { member == name or was.has(member) == group.has(member) }
  claim funds_with(before, goal, was, name, cents) == funds(after, goal, group)

  prove given(before, was) == given(before, group)
  prove given(after, group) == given_with(before, was, name, cents)
  prove every condition: Condition {
    holds(condition, after, group) == holds_with(condition, before, was, name, cents)
  }
}

// Every name that's in no pledge or condition has the newcomer's figure, and there always is one.
pub proof fn newcomers(pledges: Pledges, goal: Amount, name: Name, cents: Int) {
  require not pledges.has(name), every _, pledge in pledges { not depends_on(pledge, name) }
  claim would_seal(pledges, goal, name, cents) == would_seal(pledges, goal, none, cents)
  claim would_seal(pledges, goal, none, goal.units)

  prove funds_with(pledges, goal, Set(), none, goal.units)
}
