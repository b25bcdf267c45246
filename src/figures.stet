// Works out figures: the least amount at which one name's pledge would seal the project.
//
// It starts as if that name gave without limit, and sets aside those whom no amount would satisfy.
// Then it keeps setting aside whoever asks the most of the name, and notes what each smaller group
// would take. So a figure costs about as much as one search, however large the amounts are.
import ./money { Amount, Total }
import ./names { Name }
import ./pledges { Group, Pledges, only_old_spelling }
import ./search

// Returns this name's figure, or none if no amount would do.
pub fn figure(pledges: Pledges, goal: Amount, name: Name) -> Amount? {
  if not can_be_pledged(pledges, name) { return none }
  least_amount(pledges, goal, Waits.of(pledges), name)
}

// A name and its figure.
pub data Prospect { name: Name, figure: Amount }

// The newcomer's figure, and the names that need less new money, in the order that `gap` shows.
pub data Gap { newcomer: Amount, nearer: List<Prospect> }

pub fn gap(pledges: Pledges, goal: Amount) -> Gap {
  waits = Waits.of(pledges)
  newcomer = least_amount(pledges, goal, waits, giver: none)
    else panic("a newcomer could give the whole goal")

  var nearer = List<Prospect>()
  for name, list in waits.on_member {
    // Unless someone waits for more from this name, its money does no more than a newcomer's.
    present = pledged(pledges, name)
    if not list.any(wait => wait.cents > present) or not can_be_pledged(pledges, name) { continue }

    if least_amount(pledges, goal, waits, name) is some(amount)
        and amount.units - present < newcomer.units {
      nearer.push(Prospect { name, figure: amount })
    }
  }

  nearer.sort_by(
    prospect => (prospect.figure.units - pledged(pledges, prospect.name), prospect.name[..])
  )
  Gap { newcomer, nearer }
}

fn can_be_pledged(pledges: Pledges, name: Name) -> Bool {
  not names.is_old_spelling(name) and only_old_spelling(pledges, name) is none
}

// One condition of this member's, which is met only by so many cents or more.
data Wait { member: Name, cents: Int }

// Every condition, by what it waits for. Each list is sorted, with the most cents last.
type Waits { on_member: Map<Name, List<Wait>>, on_total: List<Wait> }

fn Waits.of(pledges: Pledges) -> Waits {
  var on_member = Map<Name, List<Wait>>(), on_total = List<Wait>()
  for member, pledge in pledges {
    for condition in pledge.conditions {
      match condition {
        :gives(other, least) =>
          on_member.get_or_insert(other, []).push(Wait { member, cents: least?.units else 1 })
        :total(least) => on_total.push(Wait { member, cents: least.units })
      }
    }
  }

  for _, edit list in on_member { list.sort_by(wait => wait.cents) }
  on_total.sort_by(wait => wait.cents)
  Waits { on_member, on_total }
}

fn Waits.on(self, name: Name) -> [Wait] { @on_member.get(name) else [] }

// What this name has pledged, in cents.
fn pledged(pledges: Pledges, name: Name) -> Int { pledges.get(name)?.amount.units else 0 }

// Returns those who wait for someone other than `giver` to give more than they've pledged.
fn Waits.beyond_help(self, pledges: Pledges, giver: Name?) -> List<Name> {
  var members = List<Name>()
  for other, list in @on_member {
    if other == giver { continue }
    cents = pledged(pledges, other)
    for wait in list {
      if wait.cents > cents { members.push(wait.member) }
    }
  }

  members
}

// Drops the last waits until one belongs to someone in the group.
fn still_in(waits: [Wait], group: Group) -> [Wait] {
  from waits

  var size = waits.size
  while size > 0 and not group.has(waits[size - 1].member) { size -= 1 }
  waits[..size]
}

// The giver is none for a newcomer.
fn least_amount(pledges: Pledges, goal: Amount, waits: Waits, giver: Name?) -> Amount? {
  var group = Set.of(pledges.keys())
  var from_others: Total = search.total_of(pledges, group)
  var on_giver: [Wait] = [], on_total = waits.on_total[..]
  if giver is some(name) {
    from_others -= pledged(pledges, name)
    on_giver = waits.on(name)
  }

  var leaving = waits.beyond_help(pledges, giver)
  var best: Amount? = none
  loop {
    while leaving.pop() is some(member) {
      if member == giver { return best }
      if not group.has(member) { continue }
      group.swap_remove(member)
      from_others -= pledges[member].amount.units
      for wait in waits.on(member) { leaving.push(wait.member) }
    }

    // The giver has to reach the goal, and satisfy whoever in this group asks the most.
    on_giver = still_in(on_giver, group)
    on_total = still_in(on_total, group)
    var cents = max(goal.units - from_others, 1), asks_most: Name? = none
    if on_giver.last() is some(wait) and wait.cents > cents {
      cents = wait.cents
      asks_most = wait.member
    }

    if on_total.last() is some(wait) and wait.cents - from_others > cents {
      cents = wait.cents - from_others
      asks_most = wait.member
    }

    amount = Amount.units(Int(cents))
    best = min(best else amount, amount)

    // If it's the goal that asks the most, a smaller group would only need more.
    member = asks_most else return best
    leaving.push(member)
  }
}
