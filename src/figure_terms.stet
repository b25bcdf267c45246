// What a figure is. The claims on figures, `gap` and `fill` are stated in these terms, and the code
// uses none of them. The lemmas about them are in proofs/figures.stet.
part of figures

pub spec fn conditions_of(pledges: Pledges, name: Name) -> [Condition] {
  if pledges.has(name) { pledges[name].conditions } else { [] }
}

// The next terms are about one giver who pledges `cents`, while every other pledge stays as it is.
// The giver is none for a newcomer.

spec fn pledged_by(pledges: Pledges, giver: Name?) -> Int {
  if giver is some(name) and pledges.has(name) { pledges[name].amount.units } else { 0 }
}

spec fn given_with(pledges: Pledges, group: Group, giver: Name?, cents: Int) -> Int {
  given(pledges, group) - pledged_by(pledges, giver) + cents
}

spec fn holds_with(
  condition: Condition,
  pledges: Pledges,
  group: Group,
  giver: Name?,
  cents: Int,
) -> Bool {
  match condition {
    :gives(name, least) => if name == giver {
      cents >= (least?.units else 1)
    } else {
      holds(condition, pledges, group)
    }
    :total(least) => given_with(pledges, group, giver, cents) >= least.units
  }
}

// The group is made of pledges, and has the giver's if there is one, so its conditions count too.
spec fn has_giver(pledges: Pledges, group: Group, giver: Name?) -> Bool {
  (every member in group { pledges.has(member) })
    and if giver is some(name) and pledges.has(name) { group.has(name) }
}

spec fn supports_itself_with(pledges: Pledges, group: Group, giver: Name?, cents: Int) -> Bool {
  every member, pledge in pledges {
    if group.has(member) {
      every condition in pledge.conditions { holds_with(condition, pledges, group, giver, cents) }
    }
  }
}

spec fn funds_with(pledges: Pledges, goal: Amount, group: Group, giver: Name?, cents: Int) -> Bool {
  cents > 0
    and has_giver(pledges, group, giver)
    and supports_itself_with(pledges, group, giver, cents)
    and given_with(pledges, group, giver, cents) >= goal.units
}

pub spec fn would_seal(pledges: Pledges, goal: Amount, giver: Name?, cents: Int) -> Bool {
  any group: Group { funds_with(pledges, goal, group, giver, cents) }
}

// This amount would seal the project and no smaller one would. If it's none, no amount would.
spec fn is_figure(pledges: Pledges, goal: Amount, giver: Name?, figure: Amount?) -> Bool {
  (if figure is some(amount) { would_seal(pledges, goal, giver, amount.units) })
    and every cents: Int {
      if would_seal(pledges, goal, giver, cents) {
        figure is some(amount) and amount.units <= cents
      }
    }
}

// It's the figure that the name is told. One that can't be pledged under has none.
pub spec fn is_figure_of(pledges: Pledges, goal: Amount, name: Name, amount: Amount?) -> Bool {
  if can_be_pledged(pledges, name) {
    is_figure(pledges, goal, name, amount)
  } else {
    amount is none
  }
}

spec fn Prospect.new_money(self, pledges: Pledges) -> Int {
  @figure.units - pledged_by(pledges, @name)
}

pub spec fn Gap.is_right(self, pledges: Pledges, goal: Amount) -> Bool {
  is_figure(pledges, goal, none, @newcomer)
    and (every prospect in @nearer {
      is_figure_of(pledges, goal, prospect.name, prospect.figure)
        and prospect.new_money(pledges) < @newcomer.units
    })
    and (every at in 1..@nearer.size {
      (@nearer[at - 1].new_money(pledges), @nearer[at - 1].name)
        <= (@nearer[at].new_money(pledges), @nearer[at].name)
    })
    // Nobody is missing. A ledger that's open can't be funded as it is, unless it was edited by
    // hand.
    and if nobody_can_fund(pledges, goal) {
      every name: Name, cents: Int {
        if can_be_pledged(pledges, name)
            and would_seal(pledges, goal, name, cents)
            and cents - pledged_by(pledges, name) < @newcomer.units {
          any prospect in @nearer { prospect.name == name }
        }
      }
    }
}
