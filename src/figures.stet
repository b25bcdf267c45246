// Works out figures: the least amount at which one name's pledge would seal the project.
//
// It starts as if that name gave without limit, and sets aside those whom no amount would satisfy.
// Then it keeps setting aside whoever asks the most of the name, and notes what each smaller group
// would take. So a figure costs about as much as one search, however large the amounts are.
part figure_terms, proofs/figures

import ./money { Amount, Total }
import ./names { Name }
import ./pledges { Condition, Group, Pledges, only_old_spelling }
import ./search
import ./support { depends_on, funds, given, holds, nobody_can_fund }

// Returns this name's figure, or none if no amount would do.
pub fn figure(pledges: Pledges, goal: Amount, name: Name) -> Amount? {
  claim is_figure_of(pledges, goal, name, result)
  claim terminates

  if not can_be_pledged(pledges, name) { return none }
  least_amount(pledges, goal, Waits.of(pledges), name)
}

// A name and its figure.
pub data Prospect { name: Name, figure: Amount }

// The newcomer's figure, and the names that need less new money, in the order that `gap` shows.
pub data Gap { newcomer: Amount, nearer: List<Prospect> }

pub fn gap(pledges: Pledges, goal: Amount) -> Gap {
  claim result.is_right(pledges, goal)
  claim terminates

  waits = Waits.of(pledges)
  newcomer = least_amount(pledges, goal, waits, giver: none)
    else panic("a newcomer could give the whole goal")

  var nearer = List<Prospect>()
  for name, list in waits.on_member {
    invariant every prospect in nearer {
      is_figure_of(pledges, goal, prospect.name, prospect.figure)
        and prospect.new_money(pledges) < newcomer.units
    }

    invariant every other: Name, cents: Int {
      if not _rest.has(other)
          and waits.want_more(pledges, other)
          and can_be_pledged(pledges, other)
          and would_seal(pledges, goal, other, cents)
          and cents - pledged_by(pledges, other) < newcomer.units {
        any prospect in nearer { prospect.name == other }
      }
    }

    // Unless someone waits for more from this name, its money does no more than a newcomer's.
    present = pledged(pledges, name)
    if not list.any(wait => wait.cents > present) or not can_be_pledged(pledges, name) { continue }

    if least_amount(pledges, goal, waits, name) is some(amount)
        and amount.units - present < newcomer.units {
      nearer.push(Prospect { name, figure: amount })
    }
  }

  nearer.sort_by(
    prospect => (prospect.figure.units - pledged(pledges, prospect.name), prospect.name[..])
  )
  prove every name: Name, cents: Int {
    if nobody_can_fund(pledges, goal)
        and not waits.want_more(pledges, name)
        and would_seal(pledges, goal, name, cents) {
      cents > pledged_by(pledges, name)
        and would_seal(pledges, goal, none, cents - pledged_by(pledges, name))
    }
  } by {
    waits.no_better_than_newcomer(pledges, goal, name, cents)
  }

  Gap { newcomer, nearer }
}

fn can_be_pledged(pledges: Pledges, name: Name) -> Bool {
  not names.is_old_spelling(name) and only_old_spelling(pledges, name) is none
}

// One condition of this member's, which is met only by so many cents or more.
data Wait { member: Name, cents: Int }

// Every condition, by what it waits for. Each list is sorted, with the most cents last. Unlike
// `Dependents` in search.stet, it's proved to be exact, since a figure is worked out from it alone,
// and it's never used up, since `gap` works out every figure from the same one.
type Waits { on_member: Map<Name, List<Wait>>, on_total: List<Wait> }

fn Waits.of(pledges: Pledges) -> Waits {
  claim result.are_those_of(pledges)

  var waits = Waits { on_member: Map(), on_total: [] }
  for member, pledge in pledges {
    invariant waits.come_from(pledges)
    invariant every name, done in pledges {
      _rest.has(name) or every condition in done.conditions { waits.has(name, condition) }
    }

    waits.add(member, pledge.conditions)
  }

  waits.sort()
  waits
}

fn Waits.add(edit self, member: Name, conditions: [Condition]) {
  claim every subject: Name?, wait: Wait {
    @about(subject).has(wait)
      == ((old self).about(subject).has(wait)
        or (wait.member == member
          and any condition in conditions { asks(condition, subject, wait.cents) }))
  }

  for at, condition in conditions {
    invariant every subject: Name?, wait: Wait {
      @about(subject).has(wait)
        == ((old self).about(subject).has(wait)
          or (wait.member == member
            and any done in conditions[..at] { asks(done, subject, wait.cents) }))
    }

    match condition {
      :gives(other, least) =>
        @on_member.get_or_insert(other, []).push(Wait { member, cents: least?.units else 1 })
      :total(least) => @on_total.push(Wait { member, cents: least.units })
    }
  }
}

fn Waits.sort(edit self) {
  claim is_in_order(@on_total) and every _, list in @on_member { is_in_order(list) }
  claim every subject: Name?, wait: Wait {
    @about(subject).has(wait) == (old self).about(subject).has(wait)
  }

  for _, edit list in @on_member { list.sort_by(wait => wait.cents) }
  @on_total.sort_by(wait => wait.cents)
}

fn Waits.on(self, name: Name) -> [Wait] { @on_member.get(name) else [] }

// What this name has pledged, in cents.
fn pledged(pledges: Pledges, name: Name) -> Int { pledges.get(name)?.amount.units else 0 }

// Returns those who wait for someone other than `giver` to give more than they've pledged.
fn Waits.beyond_help(self, pledges: Pledges, giver: Name?) -> List<Name> {
  claim every member in result { @is_beyond_help(pledges, giver, member) }
  claim every other, list in @on_member {
    every wait in list {
      if other != giver and wait.cents > pledged_by(pledges, other) { result.has(wait.member) }
    }
  }

  var members = List<Name>()
  for other, list in @on_member {
    if other == giver { continue }
    cents = pledged(pledges, other)
    for wait in list {
      if wait.cents > cents { members.push(wait.member) }
    }
  }

  members
}

// Drops the last waits until one belongs to someone in the group.
fn still_in(waits: [Wait], group: Group) -> [Wait] {
  from waits
  claim result.size <= waits.size and result == waits[..result.size]
  claim every at in result.size..waits.size { not group.has(waits[at].member) }
  claim if result.last() is some(wait) { group.has(wait.member) }

  var size = waits.size
  while size > 0 and not group.has(waits[size - 1].member) { size -= 1 }
  waits[..size]
}

// Takes those who are leaving out of the group, with all who wait for them, and keeps `total` up to
// date. Returns false as soon as the giver is one of them.
fn set_aside(
  edit group: Group,
  edit total: Total,
  take leaving: List<Name>,
  pledges: Pledges,
  waits: Waits,
  giver: Name?,
) -> Bool {
  proved require has_giver(pledges, group, giver) and total == given(pledges, group)
  proved require waits.have_their_givers(pledges, group, giver, leaving)
  claim every member in group { (old group).has(member) }
  claim if result and any member in old leaving { (old group).has(member) } {
    group.size < old group.size
  }

  claim if result {
    has_giver(pledges, group, giver)
      and total == given(pledges, group)
      and waits.have_their_givers(pledges, group, giver, [])
      and every member in old leaving { not group.has(member) }
  }

  claim every rival: Group {
    if has_giver(pledges, rival, giver)
        and waits.have_their_givers(pledges, rival, giver, [])
        and is_within(rival, old group, old leaving) {
      result and is_within(rival, group, [])
    }
  }

  while leaving.pop() is some(member) {
    invariant has_giver(pledges, group, giver) and total == given(pledges, group)
    invariant every name in group { (old group).has(name) }
    invariant every name in old leaving { leaving.has(name) or not group.has(name) }
    invariant waits.have_their_givers(pledges, group, giver, leaving)
    invariant every rival: Group {
      if has_giver(pledges, rival, giver)
          and waits.have_their_givers(pledges, rival, giver, [])
          and is_within(rival, old group, old leaving) {
        is_within(rival, group, leaving)
      }
    }

    invariant group.size < old group.size or identical(group, old group)
    decreases (group.size, leaving.size)

    if not group.has(member) { continue }
    if member == giver { return false }
    spec before = group
    group.swap_remove(member)
    proof support.total_without(pledges, before, group, member)
    total -= pledges[member].amount.units
    leaving.append(waits.on(member).map(wait => wait.member))
  }

  true
}

// The giver is none for a newcomer.
fn least_amount(pledges: Pledges, goal: Amount, waits: Waits, giver: Name?) -> Amount? {
  proved require waits.are_those_of(pledges)
  claim is_figure(pledges, goal, giver, result)

  present = if giver is some(name) { pledged(pledges, name) } else { 0 }
  var on_giver: [Wait] = if giver is some(name) { waits.on(name) } else { [] }
  var on_total = waits.on_total[..]
  var group = Set.of(pledges.keys())
  var total = search.total_of(pledges, group)
  var leaving = waits.beyond_help(pledges, giver)
  var best: Amount? = none
  loop {
    invariant has_giver(pledges, group, giver) and total == given(pledges, group)
    invariant waits.have_their_givers(pledges, group, giver, leaving)
    invariant covers(on_giver, waits.on_giver(giver), group)
      and covers(on_total, waits.on_total, group)
    invariant if best is some(amount) { would_seal(pledges, goal, giver, amount.units) }

    // Any group that would take less than the best so far is within what's left.
    invariant every rival: Group, cents: Int {
      if funds_with(pledges, goal, rival, giver, cents) and beats(cents, best) {
        is_within(rival, group, leaving)
      }
    }

    // After the first round, each one sets someone aside.
    invariant best is none or (leaving.size == 1 and group.has(leaving[0]))
    decreases (if best is none { 1 } else { 0 }, group.size)

    proof waits.stand_for_conditions(pledges, giver)
    if not set_aside(edit group, edit total, leaving, pledges, waits, giver) { return best }

    // The giver has to reach the goal, and satisfy whoever in this group asks the most.
    on_giver = still_in(on_giver, group)
    on_total = still_in(on_total, group)
    from_others = total - present
    var needed = max(goal.units - from_others, 1), asks_most: Name? = none
    if on_giver.last() is some(wait) and wait.cents > needed {
      needed = wait.cents
      asks_most = wait.member
    }

    if on_total.last() is some(wait) and wait.cents - from_others > needed {
      needed = wait.cents - from_others
      asks_most = wait.member
    }

    amount = Amount.units(Int(needed))
    prove funds_with(pledges, goal, group, giver, amount.units)
    proof fewer_give_less(pledges, group)
    best = min(best else amount, amount)

    // If it's the goal that asks the most, a smaller group would only need more.
    member = asks_most else return best
    leaving = [member]
  }
}
