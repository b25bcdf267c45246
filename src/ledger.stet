// A project and its pledges. Every change searches for a group, and seals it if it funds the
// project.
part ledger_terms

import json { Json }
import ./figures { conditions_of, would_seal }
import ./money { Amount, Total }
import ./names { Name }
import ./pledges { Group, Pledge, Pledges, any_old_spelling, only_old_spelling }
import ./search
import ./support { depends_on, given, is_same_promise, leaves_nobody_out, nobody_can_fund }
import ./support { supports_itself }

pub type Title = Text where is_title(it), "has to be one line of text"

fn is_title(text: Str) -> Bool {
  not text.is_blank() and not text.chars.any(char => char.is_unsafe_to_print())
}

pub data Seal { group: Group, at: Moment }

pub type Ledger {
  pub readonly title: Title,
  pub readonly goal: Amount,
  pub readonly pledges: Pledges,
  pub readonly seal: Seal?,
}
  // This is also tested on each ledger that's read, in case the file has been edited.
  claim if @seal is some(seal) { is_fair(seal.group, @pledges, @goal) },
    "the sealed group doesn't meet its conditions or the goal"

  // Nothing is sealed twice, and what's sealed never changes.
  claim every method {
    if (old @seal) is not none { identical(self, old self) }
  }

fn is_fair(group: Group, pledges: Pledges, goal: Amount) -> Bool {
  claim result == (supports_itself(pledges, group) and given(pledges, group) >= goal.units)

  total = search.total_of(pledges, group)
  total >= goal.units and group.all(name => search.is_supported(name, pledges, group, total))
}

pub Ledger is Json { is_saved = true }

// What a member asks for.
pub type Request =
  | add(Pledge)
  | change(Pledge)
  | withdraw(account: Int)
  | fill(limit: Amount, account: Int)

fn Request.is_from(self, owner: Int) -> Bool {
  match self {
    :add(pledge) | :change(pledge) => pledge.account == owner
    :withdraw(account) | :fill(_, account) => account == owner
  }
}

// Why the ledger won't carry out a member's request, or take a new goal.
pub type Refusal =
  | already_pledged(Name)
  | old_spelling(Name, saved: Name)
  | no_pledge(Name)
  | other_account(Name)
  | depends_on_self(Name)
  | no_figure(Name)
  | over_limit(Name, figure: Amount)
  | sealed(Name)
  | closed(Name)
  | goal_sealed
  | goal_would_seal(binding: Total)

pub fn Refusal.message(self) -> Text {
  match self {
    :already_pledged(name) => "{name} already has a different pledge. Use `change` to replace it"
    :old_spelling(name, saved) =>
      "{name} has a pledge under the old spelling {saved}, so withdraw that first"
    :no_pledge(name) => "{name} has no pledge"
    :other_account(name) =>
      "{name} has a pledge from another account, and only that one can alter it"
    :depends_on_self(name) => "{name} can't be named in their own conditions"
    :no_figure(name) => "{name} can't seal it alone"
    :over_limit(name, figure) =>
      "{name} can seal it with {money.show(figure)}, which is more than --up-to allows"
    :sealed(name) => "{name} is too late: the pledge is sealed, and binding"
    :closed(name) => "{name} is too late: the project was funded and sealed without this pledge"
    :goal_sealed => "the new goal is too late: the project is funded and sealed"
    :goal_would_seal(binding) =>
      "the new goal would seal the project, with {money.show_total(binding)} binding. "
        + "If you mean that, add --seal"
  }
}

pub fn Ledger.new(title: Title, goal: Amount) -> Ledger {
  Ledger { title, goal, pledges: Map(), seal: none }
}

// Returns whether this member's pledge is binding.
pub fn Ledger.binds(self, name: Name) -> Bool { @seal is some(seal) and seal.group.has(name) }

// Carries out a member's request, or fails with a Refusal. Asking for what's already so succeeds,
// so that a command that was interrupted can be run again.
pub fn Ledger.apply(edit self, name: Name, request: Request, now: Moment) {
  // It touches nobody else's pledge, nor one that another account made.
  claim @title == old @title and @goal == old @goal
  claim every other: Name {
    other == name or @pledges.get(other) == (old @pledges).get(other)
  }

  claim if (old @pledges).get(name) is some(current) and current.account != request.account() {
    identical(self, old self)
  }

  // It's refused only when it should be. Then it changes nothing, and the reason is true.
  claim if (old @seal) is none { succeeds == (old self).allows(name, request) }
  claim if (old @seal) is not none and request is not :withdraw(_) {
    succeeds == (old self).has_sealed(name, request)
  }

  claim if fails { identical(self, old self) }
  claim if fails Refusal(reason) { reason.member() == name and (old self).bears_out(reason) }

  // Otherwise it takes effect, and a group that funds the project is sealed at once.
  claim if succeeds { @has_carried_out(name, request, was: old self) }
  claim if succeeds and (old @seal) is none { @is_sealed_if_funded() }

  // Figures are defined by `would_seal`. This says that it's what really happens to a pledge that's
  // made, or changed only in its amount.
  claim if succeeds
      and (old @seal) is none
      and @pledges.get(name) is some(pledge)
      and pledge.conditions == conditions_of(old @pledges, name) {
    @binds(name) == would_seal(old @pledges, @goal, name, pledge.amount.units)
      and if nobody_can_fund(old @pledges, @goal) { @binds(name) == (@seal is not none) }
  }

  if @seal is some(seal) {
    @decide_after_seal(seal, name, request)
    return
  }

  match @decide_before_seal(name, request) {
    some(pledge) => @pledges[name] = pledge
    none => _ = @pledges.swap_remove(name)
  }

  prove if @pledges.get(name) is some(pledge)
      and pledge.conditions == conditions_of(old @pledges, name) {
    would_seal(old @pledges, @goal, name, pledge.amount.units)
        == (any group: Group { group.has(name) and support.funds(@pledges, @goal, group) })
      and if nobody_can_fund(old @pledges, @goal) {
        every group: Group {
          if support.funds(@pledges, @goal, group) { group.has(name) }
        }
      }
  } by {
    figures.pledging(old @pledges, @pledges, @goal, name, @pledges[name].amount.units)
  }

  @seal = seal_if_funded(@pledges, @goal, now)
}

// Returns the pledge that the request leaves this name with, or fails with the first reason to
// refuse it.
fn Ledger.decide_before_seal(self, name: Name, request: Request) -> Pledge? {
  current = @pledges.get(name)

  // If a pledge has both this fault and the next, `change` reports this one, and `pledge` the next.
  if request is :change(pledge) and pledge.names(name) { fail Refusal.depends_on_self(name) }

  // A pledge under an old spelling mustn't be doubled, or taken for no pledge. It stops `fill` even
  // beside a plain one, since both would be sealed and the limit would cover just one.
  if (current is none or request is :fill(_, _))
      and any_old_spelling(@pledges, name) is some(saved) {
    fail Refusal.old_spelling(name, saved)
  }

  if request is :add(pledge) and pledge.names(name) { fail Refusal.depends_on_self(name) }
  if current is none and request is :change(_) | :withdraw(_) { fail Refusal.no_pledge(name) }
  if current is some(saved) and not request.is_from(saved.account) {
    fail Refusal.other_account(name)
  }

  match request {
    :add(pledge) => {
      saved = current else return pledge
      if not pledge.repeats(saved) { fail Refusal.already_pledged(name) }
      saved
    }
    :change(pledge) => pledge
    :withdraw(_) => none
    :fill(limit, account) => {
      figure = figures.figure(@pledges, @goal, name) else fail Refusal.no_figure(name)
      if figure > limit { fail Refusal.over_limit(name, figure) }
      Pledge { amount: figure, conditions: current?.conditions else [], account }
    }
  }
}

// Nothing can change any more, so this fails unless the request asks for what's already so.
fn Ledger.decide_after_seal(self, seal: Seal, name: Name, request: Request) {
  if seal.group.has(name) {
    sealed = @pledges[name]
    is_repeat = match request {
      :add(pledge) | :change(pledge) => pledge.repeats(sealed)
      :withdraw(_) => false
      :fill(limit, account) => sealed.account == account and sealed.amount <= limit
    }

    if not is_repeat { fail Refusal.sealed(name) }
  } else if request is :withdraw(account) and @pledges.get(name) is some(set_aside) {
    if set_aside.account != account { fail Refusal.other_account(name) }
  } else if seal.group.any(saved => names.is_old_spelling_of(saved, name)) {
    fail Refusal.sealed(name)
  } else if request is :withdraw(_) {
    fail Refusal.no_pledge(name)
  } else {
    fail Refusal.closed(name)
  }
}

// Replaces the goal, or fails with a Refusal. The pledges may already fund a lower one. A funded
// project can't stay open, so then the goal is refused unless it may seal them.
pub fn Ledger.correct_goal(edit self, goal: Amount, may_seal: Bool, now: Moment) {
  // Only a new goal is refused, and only if it's too late or would seal without being meant to.
  claim fails
    == (goal != old @goal
      and ((old @seal) is not none or (not may_seal and not nobody_can_fund(old @pledges, goal))))
  claim (fails Refusal.goal_sealed) == (fails and (old @seal) is not none)
  claim if fails Refusal.goal_would_seal(binding) {
    any group: Group {
      supports_itself(@pledges, group)
        and leaves_nobody_out(@pledges, group)
        and given(@pledges, group) == binding
    }
  }

  claim if fails { identical(self, old self) } else { @goal == goal }

  // No pledge is lost or altered, so an `--if-total` doesn't follow the goal.
  claim @title == old @title and identical(@pledges, old @pledges)

  // Nobody is bound by a group that falls short of the new goal, and no group that funds it is left
  // waiting.
  claim if succeeds and (old @seal) is none { @is_sealed_if_funded() }

  // A dearer quote never binds anyone, and nor does running the command again.
  claim if (old @seal) is none and nobody_can_fund(old @pledges, old @goal) and goal >= old @goal {
    @seal is none
  }

  if @seal is not none {
    if goal != @goal { fail Refusal.goal_sealed }
    return
  }

  seal = seal_if_funded(@pledges, goal, now)
  if seal is some(due) and goal != @goal and not may_seal {
    fail Refusal.goal_would_seal(search.total_of(@pledges, due.group))
  }

  @goal = goal
  @seal = seal
}

fn seal_if_funded(pledges: Pledges, goal: Amount, now: Moment) -> Seal? {
  group = search.largest_group(pledges)

  // No group gives more than the largest, so there's no need to try any other.
  proof support.largest_gives_most(pledges, group)
  if search.total_of(pledges, group) >= goal.units { Seal { group, at: now } } else { none }
}
