// The lemmas about figures, and the terms that only they and the loops in figures.stet use.
part of figures

spec fn beats(cents: Int, best: Amount?) -> Bool {
  if best is some(amount) { cents < amount.units }
}

spec fn is_within(rival: Group, group: Group, leaving: [Name]) -> Bool {
  every member in rival { group.has(member) and not leaving.has(member) }
}

spec fn is_in_order(waits: [Wait]) -> Bool {
  every first in 0..waits.size, second in first..waits.size {
    waits[first].cents <= waits[second].cents
  }
}

// `kept` is the start of `all`, and the rest belong to people outside the group.
spec fn covers(kept: [Wait], all: [Wait], group: Group) -> Bool {
  kept.size <= all.size
    and kept == all[..kept.size]
    and every at in kept.size..all.size { not group.has(all[at].member) }
}

// The condition is on this name, or on the total if that's none, and asks for so many cents.
spec fn asks(condition: Condition, subject: Name?, cents: Int) -> Bool {
  match condition {
    :gives(name, least) => name == subject and cents == (least?.units else 1)
    :total(least) => subject is none and cents == least.units
  }
}

spec fn is_wait_on(wait: Wait, subject: Name?, pledges: Pledges) -> Bool {
  pledges.has(wait.member)
    and any condition in pledges[wait.member].conditions { asks(condition, subject, wait.cents) }
}

spec fn Waits.on_giver(self, giver: Name?) -> [Wait] {
  if giver is some(name) and @on_member.has(name) { @on_member[name] } else { [] }
}

spec fn Waits.has(self, member: Name, condition: Condition) -> Bool {
  match condition {
    :gives(other, least) => @about(other).has(Wait { member, cents: least?.units else 1 })
    :total(least) => @about(none).has(Wait { member, cents: least.units })
  }
}

spec fn Waits.about(self, subject: Name?) -> [Wait] {
  if subject is none { @on_total } else { @on_giver(subject) }
}

spec fn Waits.come_from(self, pledges: Pledges) -> Bool {
  every subject: Name?, wait: Wait {
    if @about(subject).has(wait) { is_wait_on(wait, subject, pledges) }
  }
}

spec fn Waits.are_those_of(self, pledges: Pledges) -> Bool {
  is_in_order(@on_total)
    and (every _, list in @on_member { is_in_order(list) })
    and (every wait in @on_total { is_wait_on(wait, none, pledges) })
    and (every other, list in @on_member {
      every wait in list { is_wait_on(wait, other, pledges) }
    })
    and every member, pledge in pledges {
      every condition in pledge.conditions { @has(member, condition) }
    }
}

spec fn Waits.is_beyond_help(self, pledges: Pledges, giver: Name?, member: Name) -> Bool {
  any other, list in @on_member {
    other != giver and any wait in list {
      wait.member == member and wait.cents > pledged_by(pledges, other)
    }
  }
}

// Apart from those who are leaving, nobody in the group waits for any member but the giver.
spec fn Waits.have_their_givers(
  self,
  pledges: Pledges,
  group: Group,
  giver: Name?,
  leaving: [Name],
) -> Bool {
  every other, list in @on_member {
    every wait in list {
      if other != giver and group.has(wait.member) and not leaving.has(wait.member) {
        group.has(other) and wait.cents <= pledged_by(pledges, other)
      }
    }
  }
}

spec fn are_met_by(waits: [Wait], group: Group, cents: Int) -> Bool {
  every wait in waits {
    if group.has(wait.member) { wait.cents <= cents }
  }
}

// The waits say just what the conditions do, so the search needn't look at those.
proof fn Waits.stand_for_conditions(self, pledges: Pledges, giver: Name?) {
  require @are_those_of(pledges)
  claim every group: Group, cents: Int {
    supports_itself_with(pledges, group, giver, cents)
      == (@have_their_givers(pledges, group, giver, [])
        and are_met_by(@on_giver(giver), group, cents)
        and are_met_by(@on_total, group, given_with(pledges, group, giver, cents)))
  }
}

spec fn Waits.want_more(self, pledges: Pledges, name: Name) -> Bool {
  any wait in @on_giver(name) { wait.cents > pledged_by(pledges, name) }
}

// So `gap` need only try the names from which someone wants more.
proof fn Waits.no_better_than_newcomer(
  self,
  pledges: Pledges,
  goal: Amount,
  name: Name,
  cents: Int,
) {
  require @are_those_of(pledges), not @want_more(pledges, name)
  require nobody_can_fund(pledges, goal), would_seal(pledges, goal, name, cents)
  claim cents > pledged_by(pledges, name)
  claim would_seal(pledges, goal, none, cents - pledged_by(pledges, name))
}

// Setting more people aside never raises the total. So once it's the goal that asks the most of the
// giver, no smaller group needs less, and `least_amount` can stop.
proof fn fewer_give_less(pledges: Pledges, group: Group) {
  claim every rival: Group {
    if every member in rival { group.has(member) } {
      given(pledges, rival) <= given(pledges, group)
    }
  }
}

// The one difference is that this name now pledges `cents`, on the conditions that it had.
spec fn differs_by(before: Pledges, after: Pledges, name: Name, cents: Int) -> Bool {
  after.get(name) is some(pledge)
    and pledge.amount.units == cents
    and pledge.conditions == conditions_of(before, name)
    and (every other: Name { other == name or after.get(other) == before.get(other) })
    and every group: Group {
      given(after, group)
        == if group.has(name) {
          given_with(before, group, name, cents)
        } else {
          given(before, group)
        }
    }
}

// `would_seal` is about what really happens when the pledge is made.
pub proof fn pledging(before: Pledges, after: Pledges, goal: Amount, name: Name, cents: Int) {
  require differs_by(before, after, name, cents)
  claim would_seal(before, goal, name, cents)
    == any group: Group { group.has(name) and funds(after, goal, group) }

  // Unless the project was funded already, it can't be sealed without this name.
  claim if nobody_can_fund(before, goal) {
    every group: Group {
      if funds(after, goal, group) { group.has(name) }
    }
  }

  prove every group: Group {
    if funds_with(before, goal, group, name, cents) {
      any joined: Group { joined.has(name) and funds(after, goal, joined) }
    }
  } by {
    spec joined = pledgers_among(after, group, name)
    same_group(before, after, goal, name, cents, group, joined)
  }

  prove every group: Group {
    if group.has(name) and funds(after, goal, group) { would_seal(before, goal, name, cents) }
  } by {
    spec was = pledgers_among(before, group, name)
    same_group(before, after, goal, name, cents, was, group)
  }

  prove every group: Group {
    if not group.has(name) and funds(after, goal, group) { funds(before, goal, group) }
  } by {
    prove given(after, group) == given(before, group)
    prove every condition: Condition {
      holds(condition, after, group) == holds(condition, before, group)
    }
  }
}

// Those with a pledge, out of the group and this name. It isn't a spec function, since those can't
// build a Set.
fn pledgers_among(pledges: Pledges, group: Group, name: Name) -> Group {
  claim never panics
  claim terminates
  claim every member: Name {
    result.has(member) == (pledges.has(member) and (member == name or group.has(member)))
  }

  var members = Set<Name>()
  for member, _ in pledges {
    invariant members.size + _rest.size() <= pledges.size

    if member == name or group.has(member) { members.add(member) }
  }

  members
}

proof fn same_group(
  before: Pledges,
  after: Pledges,
  goal: Amount,
  name: Name,
  cents: Int,
  was: Group,
  group: Group,
) {
  require differs_by(before, after, name, cents)
  require group.has(name), was.has(name) == before.has(name)
  require every member: Name { member == name or was.has(member) == group.has(member) }
  claim funds_with(before, goal, was, name, cents) == funds(after, goal, group)

  prove given(before, was) == given(before, group)
  prove given(after, group) == given_with(before, was, name, cents)
  prove every condition: Condition {
    holds(condition, after, group) == holds_with(condition, before, was, name, cents)
  }
}

// Every name that's in no pledge or condition has the newcomer's figure, and there always is one.
pub proof fn newcomers(pledges: Pledges, goal: Amount, name: Name, cents: Int) {
  require not pledges.has(name), every _, pledge in pledges { not depends_on(pledge, name) }
  claim would_seal(pledges, goal, name, cents) == would_seal(pledges, goal, none, cents)
  claim would_seal(pledges, goal, none, goal.units)

  prove funds_with(pledges, goal, Set(), none, goal.units)
}
