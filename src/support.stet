// What it means for pledges to support each other. The claims are stated in these terms, and the
// program's own code uses none of them, so that one slip can't change both.
import ./money { Amount }
import ./names { Name }
import ./pledges { Condition, Group, Pledge, Pledges }

// What the group gives together, in cents.
pub spec fn given(pledges: Pledges, group: Group) -> Int {
  pledges.entry_list().sum(entry => if group.has(entry.key) { entry.value.amount.units } else { 0 })
}

pub spec fn holds(condition: Condition, pledges: Pledges, group: Group) -> Bool {
  match condition {
    :gives(name, none) => group.has(name) and pledges.has(name)
    :gives(name, some(least)) =>
      group.has(name) and pledges.has(name) and pledges[name].amount >= least
    :total(least) => given(pledges, group) >= least.units
  }
}

// One of the pledge's conditions is that this member gives.
pub spec fn depends_on(pledge: Pledge, member: Name) -> Bool {
  any condition in pledge.conditions {
    match condition {
      :gives(name, _) => name == member
      :total(_) => false
    }
  }
}

// The two make the same promise from the same account, however their conditions are listed.
pub spec fn is_same_promise(first: Pledge, second: Pledge) -> Bool {
  first.amount == second.amount and first.account == second.account and every condition: Condition {
    first.conditions.has(condition) == second.conditions.has(condition)
  }
}

// This member has a pledge, and the group meets all of its conditions.
pub spec fn is_satisfied(name: Name, pledges: Pledges, group: Group) -> Bool {
  pledges.has(name)
    and every condition in pledges[name].conditions { holds(condition, pledges, group) }
}

// The group needs nobody outside it.
pub spec fn supports_itself(pledges: Pledges, group: Group) -> Bool {
  every name in group { is_satisfied(name, pledges, group) }
}

// The group has everyone who is in any group that supports itself.
pub spec fn leaves_nobody_out(pledges: Pledges, group: Group) -> Bool {
  every rival: Group {
    if supports_itself(pledges, rival) {
      every name in rival { group.has(name) }
    }
  }
}

// This member is in some group that supports itself.
pub spec fn can_be_in(pledges: Pledges, name: Name) -> Bool {
  any group: Group { supports_itself(pledges, group) and group.has(name) }
}

pub spec fn funds(pledges: Pledges, goal: Amount, group: Group) -> Bool {
  supports_itself(pledges, group) and given(pledges, group) >= goal.units
}

pub spec fn nobody_can_fund(pledges: Pledges, goal: Amount) -> Bool {
  every rival: Group {
    if supports_itself(pledges, rival) { given(pledges, rival) < goal.units }
  }
}

// One step of the search. Someone whom this group can't satisfy is in no group that supports
// itself, because all such groups lie within this one, and fewer people never meet more conditions.
pub proof fn setting_aside(pledges: Pledges, before: Group, after: Group, name: Name) {
  require pledges.has(name), before.has(name), not is_satisfied(name, pledges, before)
  require every member: Name { after.has(member) == (before.has(member) and member != name) }
  require leaves_nobody_out(pledges, before)
  claim leaves_nobody_out(pledges, after)
}

// This lets a search keep a running total, and not add up the group again whenever someone leaves.
pub proof fn total_without(pledges: Pledges, before: Group, after: Group, name: Name) {
  require pledges.has(name), before.has(name)
  require every member: Name { after.has(member) == (before.has(member) and member != name) }
  claim given(pledges, after) == given(pledges, before) - pledges[name].amount.units
}

// So if the largest group falls short of the goal, there's no need to try any other.
pub proof fn largest_gives_most(pledges: Pledges, largest: Group) {
  require leaves_nobody_out(pledges, largest)
  claim every rival: Group {
    if supports_itself(pledges, rival) { given(pledges, rival) <= given(pledges, largest) }
  }
}
