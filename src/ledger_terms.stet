// The terms in which the ledger's claims are stated. The code uses none of them, so that one slip
// can't change both.
part of ledger

pub spec fn Request.account(self) -> Int {
  match self {
    :add(pledge) | :change(pledge) => pledge.account
    :withdraw(account) | :fill(_, account) => account
  }
}

// Until the seal, nobody is stuck with a pledge or kept from making one. `add` never replaces a
// different pledge or doubles one under an old spelling, and `change` never brings back one that
// was withdrawn.
spec fn Ledger.allows(self, name: Name, request: Request) -> Bool {
  current = @pledges.get(name)
  is_mine = current is some(pledge) and pledge.account == request.account()
  is_free = current is none and only_old_spelling(@pledges, name) is none
  match request {
    :add(pledge) => (is_free or (current is some(saved) and is_same_promise(saved, pledge)))
      and not depends_on(pledge, name)
    :change(pledge) => is_mine and not depends_on(pledge, name)
    :withdraw(_) => is_mine
    :fill(limit, _) => (is_free or is_mine)
      and any_old_spelling(@pledges, name) is none
      and figures.figure(@pledges, @goal, name) is some(figure)
      and figure <= limit
  }
}

// The pledge that the request asks for is already binding.
spec fn Ledger.has_sealed(self, name: Name, request: Request) -> Bool {
  @seal is some(seal) and seal.group.has(name) and match request {
    :add(pledge) | :change(pledge) => is_same_promise(@pledges[name], pledge)
    :withdraw(_) => false
    :fill(limit, account) => @pledges[name].amount <= limit and @pledges[name].account == account
  }
}

// This name has a pledge, under any spelling, that's binding or may yet be.
spec fn Ledger.can_bind(self, name: Name) -> Bool {
  any saved, _ in @pledges {
    (saved == name or names.is_old_spelling_of(saved, name)) and (@seal is none or @binds(saved))
  }
}

spec fn Refusal.member(self) -> Name? {
  match self {
    :already_pledged(name) | :old_spelling(name, _) | :no_pledge(name) | :other_account(name) =>
      name
    :depends_on_self(name) | :no_figure(name) | :over_limit(name, _) => name
    :sealed(name) | :closed(name) => name
    :goal_sealed | :goal_would_seal(_) => none
  }
}

// What a refusal says of its member is true. Above all, nobody is told that they're out while a
// pledge can bind them.
spec fn Ledger.bears_out(self, reason: Refusal) -> Bool {
  match reason {
    :no_pledge(name) => not @can_bind(name)
    :closed(name) => @seal is some(seal) and not seal.group.has(name) and not @can_bind(name)
    :sealed(name) => @seal is not none and @can_bind(name)
    :old_spelling(name, saved) =>
      names.is_old_spelling_of(saved, name) and @pledges.has(saved) and @seal is none
    :no_figure(name) => figures.is_figure_of(@pledges, @goal, name, none)
    :over_limit(name, figure) => figures.is_figure_of(@pledges, @goal, name, figure)
    else => true  // That any other reason is the right one is only tested.
  }
}

// The request has taken effect. `was` is the ledger before it.
spec fn Ledger.has_carried_out(self, name: Name, request: Request, was: Ledger) -> Bool {
  match request {
    // A repeat leaves the pledge as it was saved, but until the seal, `change` saves what was
    // typed.
    :add(pledge) => @pledges.get(name) is some(saved)
      and is_same_promise(saved, pledge)
      and saved == (was.pledges.get(name) else pledge)
    :change(pledge) => @pledges.get(name) is some(saved)
      and is_same_promise(saved, pledge)
      and if was.seal is none { saved == pledge }
    :withdraw(_) => if @seal is some(seal) {
      not seal.group.has(name)
    } else {
      not @pledges.has(name)
    }
    :fill(limit, account) => @has_filled(name, limit, account, was)
  }
}

// `fill` binds me, within my limit and on the conditions that I had. If it made the seal, that's
// for no more than it takes, and doesn't bind me a second time under an old spelling.
spec fn Ledger.has_filled(self, name: Name, limit: Amount, account: Int, was: Ledger) -> Bool {
  @binds(name)
    and @pledges.get(name) is some(pledge)
    and pledge.amount <= limit
    and pledge.account == account
    and pledge.conditions == conditions_of(was.pledges, name)
    and if was.seal is none {
      figures.is_figure_of(was.pledges, was.goal, name, pledge.amount) and every other: Name {
        if @binds(other) { not names.is_old_spelling_of(other, name) }
      }
    }
}

// The largest group is sealed and funds the project, or else no group at all could fund it.
spec fn Ledger.is_sealed_if_funded(self) -> Bool {
  if @seal is some(seal) {
    supports_itself(@pledges, seal.group)
      and leaves_nobody_out(@pledges, seal.group)
      and given(@pledges, seal.group) >= @goal.units
  } else {
    nobody_can_fund(@pledges, @goal)
  }
}
