// Finds the largest group whose pledges all support each other.
//
// It starts from everyone and sets aside pledges with an unmet condition until there are none.
// Building a group up from the unconditional pledges would miss people who depend only on each
// other.
import ./money { Amount, Total }
import ./names { Name }
import ./pledges { Condition, Group, Pledges }
import ./support { given, holds, is_satisfied, leaves_nobody_out, supports_itself }

// What the group gives together.
pub fn total_of(pledges: Pledges, group: Group) -> Total {
  claim result == given(pledges, group)

  var total: Total = 0
  for name, pledge in pledges {
    if group.has(name) { total += pledge.amount.units }
  }

  total
}

// Returns whether the condition is met by a group that gives `total`.
pub fn is_met(condition: Condition, pledges: Pledges, group: Group, total: Total) -> Bool {
  claim if total == given(pledges, group) { result == holds(condition, pledges, group) }

  match condition {
    :gives(name, at_least) => {
      pledge = pledges.get(name) else return false
      if at_least is some(least) and pledge.amount < least { return false }
      group.has(name)
    }
    :total(least) => total >= least.units
  }
}

// Returns whether this member has a pledge, and a group that gives `total` meets its conditions.
pub fn is_supported(name: Name, pledges: Pledges, group: Group, total: Total) -> Bool {
  claim if total == given(pledges, group) { result == is_satisfied(name, pledges, group) }

  pledge = pledges.get(name) else return false
  pledge.conditions.all(condition => is_met(condition, pledges, group, total))
}

pub fn largest_group(pledges: Pledges) -> Group {
  claim supports_itself(pledges, result)
  claim leaves_nobody_out(pledges, result)
  claim terminates

  var group = Set.of(pledges.keys())
  var total = total_of(pledges, group)
  var dependents = Dependents.of(pledges)

  // `dependents` only says whom to look at next, so that a long chain takes one round and not one
  // for each link. The answer doesn't rely on it, since the last round looks at everyone.
  loop {
    invariant total == given(pledges, group) and leaves_nobody_out(pledges, group)
    invariant every member in group { pledges.has(member) }
    decreases group.size

    var doubtful = group.keys().filter(name => not is_supported(name, pledges, group, total))
    if doubtful.is_empty() { return group }

    // Each round sets someone aside: at the least, the first one that it looks at.
    spec size_before = group.size
    while doubtful.pop() is some(name) {
      invariant total == given(pledges, group) and leaves_nobody_out(pledges, group)
      invariant every member in group { pledges.has(member) }
      invariant group.size < size_before
        or (group.size == size_before
          and doubtful.last() is some(next)
          and group.has(next)
          and not is_satisfied(next, pledges, group))
      decreases (group.size, doubtful.size)

      if not group.has(name) or is_supported(name, pledges, group, total) { continue }
      spec before = group
      group.swap_remove(name)
      proof support.setting_aside(pledges, before, group, name)
      proof support.total_without(pledges, before, group, name)
      total -= pledges[name].amount.units
      doubtful.append(dependents.let_down_by(name, total))
    }
  }
}

// Who is waiting for what. `on_total` is sorted, with the highest target last.
//
// It isn't `Waits` of figures.stet, because nearly every command builds this one, and needs less.
// It's only a hint, which one search uses up, so it needs no proof, and neither keeps nor sorts the
// amounts that are asked of a member.
type Dependents { on_member: Map<Name, List<Name>>, on_total: List<(Amount, Name)> }

fn Dependents.of(pledges: Pledges) -> Dependents {
  var on_member = Map<Name, List<Name>>(), on_total = List<(Amount, Name)>()
  for name, pledge in pledges {
    for condition in pledge.conditions {
      match condition {
        :gives(other, _) => on_member.get_or_insert(other, []).push(name)
        :total(least) => on_total.push((least, name))
      }
    }
  }

  on_total.sort_by(((least, _)) => least)
  Dependents { on_member, on_total }
}

// Returns the members who lose their support when `name` is set aside, leaving `total`.
fn Dependents.let_down_by(edit self, name: Name, total: Total) -> List<Name> {
  var let_down = @on_member.swap_remove(name) else []
  while @on_total.last() is some((least, member)) and least.units > total {
    let_down.push(member)
    _ = @on_total.pop()
  }

  let_down
}
