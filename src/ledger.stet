// A project and its pledges. Every change searches for a group, and seals it if it funds the
// project.
import json { Json }
import ./figures
import ./money { Amount, Total }
import ./names { Name }
import ./pledges { Group, Pledge, Pledges, any_old_spelling, only_old_spelling }
import ./search
import ./support { conditions_of, depends_on, given, leaves_nobody_out, nobody_can_fund }
import ./support { is_same_promise, supports_itself, would_seal }

pub type Title = Text where is_title(it), "has to be one line of text"

fn is_title(text: Str) -> Bool {
  not text.is_blank() and not text.chars.any(char => char.is_unsafe_to_print())
}

pub data Seal { group: Group, at: Moment }

pub type Ledger {
  pub readonly title: Title,
  pub readonly goal: Amount,
  pub readonly pledges: Pledges,
  pub readonly seal: Seal?,
}
  // This is also tested on each ledger that's read, in case the file has been edited.
  claim if @seal is some(seal) { is_fair(seal.group, @pledges, @goal) },
    "the sealed group doesn't meet its conditions or the goal"

  // Nothing is sealed twice, and what's sealed never changes.
  claim every method {
    if (old @seal) is not none { identical(self, old self) }
  }

fn is_fair(group: Group, pledges: Pledges, goal: Amount) -> Bool {
  claim result == (supports_itself(pledges, group) and given(pledges, group) >= goal.units)

  total = search.total_of(pledges, group)
  total >= goal.units and group.all(name => search.is_supported(name, pledges, group, total))
}

pub Ledger is Json { is_saved = true }

// What a member asks for.
pub type Request =
  | add(Pledge)
  | change(Pledge)
  | withdraw(account: Int)
  | fill(limit: Amount, account: Int)

pub spec fn Request.account(self) -> Int {
  match self {
    :add(pledge) | :change(pledge) => pledge.account
    :withdraw(account) | :fill(_, account) => account
  }
}

fn Request.is_from(self, owner: Int) -> Bool {
  match self {
    :add(pledge) | :change(pledge) => pledge.account == owner
    :withdraw(account) | :fill(_, account) => account == owner
  }
}

pub type Refusal =
  | already_pledged
  | old_spelling(Name)
  | no_pledge
  | other_account
  | depends_on_self
  | no_figure
  | over_limit(figure: Amount)
  | sealed
  | closed
  | goal_sealed
  | goal_would_seal(binding: Total)

// These words follow the member's name, or "the new goal".
pub fn Refusal.message(self) -> Text {
  match self {
    :already_pledged => "already has a different pledge. Use `change` to replace it"
    :old_spelling(saved) => "has a pledge under the old spelling {saved}, so withdraw that first"
    :no_pledge => "has no pledge"
    :other_account => "has a pledge from another account, and only that one can alter it"
    :depends_on_self => "can't be named in their own conditions"
    :no_figure => "can't seal it alone"
    :over_limit(figure) =>
      "can seal it with {money.show(figure)}, which is more than --up-to allows"
    :sealed => "is too late: the pledge is sealed, and binding"
    :closed => "is too late: the project was funded and sealed without this pledge"
    :goal_sealed => "is too late: the project is funded and sealed"
    :goal_would_seal(binding) =>
      "would seal the project, with {money.show_total(binding)} binding. "
        + "If you mean that, add --seal"
  }
}

pub fn Ledger.new(title: Title, goal: Amount) -> Ledger {
  Ledger { title, goal, pledges: Map(), seal: none }
}

// Returns whether this member's pledge is binding.
pub fn Ledger.binds(self, name: Name) -> Bool { @seal is some(seal) and seal.group.has(name) }

// This name has a pledge, under any spelling, that's binding or may yet be.
spec fn Ledger.can_bind(self, name: Name) -> Bool {
  any saved, _ in @pledges {
    (saved == name or names.is_old_spelling_of(saved, name)) and (@seal is none or @binds(saved))
  }
}

// Carries out a member's request, or fails with a Refusal. Asking for what's already so succeeds,
// so that a command that was interrupted can be run again.
pub fn Ledger.apply(edit self, name: Name, request: Request, now: Moment) {
  claim if fails { identical(self, old self) }
  claim @title == old @title and @goal == old @goal

  // A request that succeeds has taken effect, and a withdrawn pledge isn't in the seal. A repeat
  // leaves the pledge as it was saved, but until the seal, `change` saves what was typed.
  claim if succeeds {
    match request {
      :add(pledge) => @pledges.get(name) is some(saved)
        and is_same_promise(saved, pledge)
        and saved == ((old @pledges).get(name) else pledge)
      :change(pledge) => @pledges.get(name) is some(saved)
        and is_same_promise(saved, pledge)
        and if (old @seal) is none { saved == pledge }
      :withdraw(_) => if @seal is some(seal) {
        not seal.group.has(name)
      } else {
        not @pledges.has(name)
      }
      :fill(limit, account) =>
        @pledges.get(name) is some(pledge) and pledge.amount <= limit and pledge.account == account
    }
  }

  // It touches nobody else's pledge, nor one that another account made.
  claim every other: Name {
    other == name or @pledges.get(other) == (old @pledges).get(other)
  }

  claim if (old @pledges).get(name) is some(current) and current.account != request.account() {
    fails or identical(self, old self)
  }

  // It seals the largest group, and leaves the project open only if no group at all could fund it.
  claim if succeeds and (old @seal) is none {
    if @seal is some(seal) {
      supports_itself(@pledges, seal.group)
        and leaves_nobody_out(@pledges, seal.group)
        and given(@pledges, seal.group) >= @goal.units
    } else {
      nobody_can_fund(@pledges, @goal)
    }
  }

  // Until the seal, nobody is stuck with a pledge or kept from making one. `add` never replaces a
  // different pledge or doubles one under an old spelling, and `change` never brings back one that
  // was withdrawn.
  claim if (old @seal) is none {
    spec current = (old @pledges).get(name)
    spec is_mine = current is some(pledge) and pledge.account == request.account()
    spec is_free = current is none and only_old_spelling(old @pledges, name) is none
    match request {
      :add(pledge) => succeeds
        == ((is_free or (current is some(saved) and is_same_promise(saved, pledge)))
          and not depends_on(pledge, name))
      :change(pledge) => succeeds == (is_mine and not depends_on(pledge, name))
      :withdraw(_) => succeeds == is_mine
      :fill(limit, _) => succeeds
        == ((is_free or is_mine)
          and any_old_spelling(old @pledges, name) is none
          and figures.figure(old @pledges, @goal, name) is some(figure)
          and figure <= limit)
    }
  }

  // Figures are defined by `would_seal`. This says that it's what really happens to a pledge that's
  // made, or changed only in its amount.
  claim if succeeds
      and (old @seal) is none
      and @pledges.get(name) is some(pledge)
      and pledge.conditions == conditions_of(old @pledges, name) {
    @binds(name) == would_seal(old @pledges, @goal, name, pledge.amount.units)
      and if nobody_can_fund(old @pledges, @goal) { @binds(name) == (@seal is not none) }
  }

  // `fill` binds me, on the conditions that I had, and for no more than it takes.
  claim if succeeds and request is :fill(_, _) {
    @binds(name)
      and @pledges[name].conditions == conditions_of(old @pledges, name)
      and if (old @seal) is none {
        figures.is_figure_of(old @pledges, @goal, name, @pledges[name].amount)
      }
  }

  // The seal that `fill` makes doesn't bind me a second time, under an old spelling.
  claim if succeeds and request is :fill(_, _) and (old @seal) is none {
    every other: Name {
      if @binds(other) { not names.is_old_spelling_of(other, name) }
    }
  }

  // It tells the truth when it's refused, and it can be run again after the seal.
  claim if fails Refusal.no_figure { figures.is_figure_of(old @pledges, @goal, name, none) }
  claim if fails Refusal.over_limit(figure) {
    figures.is_figure_of(old @pledges, @goal, name, figure)
  }

  claim if request is :fill(limit, account) and (old @seal) is some(seal) {
    succeeds
      == (seal.group.has(name)
        and @pledges[name].amount <= limit
        and @pledges[name].account == account)
  }

  // So can `pledge` and `change`.
  claim if (old @seal) is some(seal) and request is :add(pledge) | :change(pledge) {
    succeeds == (seal.group.has(name) and is_same_promise(@pledges[name], pledge))
  }

  // After the seal, a pledge is only acknowledged if it's binding. A refusal that says whether it
  // is, is right.
  claim if (old @seal) is some(seal) and succeeds and request is not :withdraw(_) {
    seal.group.has(name)
  }

  claim if fails Refusal.sealed { (old @seal) is not none and (old self).can_bind(name) }
  claim if fails Refusal.closed { (old @seal) is some(seal) and not seal.group.has(name) }

  // Nobody is told that they're out while a pledge can bind them.
  claim if (fails Refusal.no_pledge) or (fails Refusal.closed) { not (old self).can_bind(name) }

  // A spelling that they're told to withdraw is theirs, has a pledge and isn't sealed.
  claim if fails Refusal.old_spelling(saved) {
    names.is_old_spelling_of(saved, name) and (old @pledges).has(saved) and (old @seal) is none
  }

  if @seal is some(seal) {
    @decide_after_seal(seal, name, request)
    return
  }

  match @decide_before_seal(name, request) {
    some(pledge) => @pledges[name] = pledge
    none => _ = @pledges.swap_remove(name)
  }

  prove if @pledges.get(name) is some(pledge)
      and pledge.conditions == conditions_of(old @pledges, name) {
    would_seal(old @pledges, @goal, name, pledge.amount.units)
        == (any group: Group { group.has(name) and support.funds(@pledges, @goal, group) })
      and if nobody_can_fund(old @pledges, @goal) {
        every group: Group {
          if support.funds(@pledges, @goal, group) { group.has(name) }
        }
      }
  } by {
    support.pledging(old @pledges, @pledges, @goal, name, @pledges[name].amount.units)
  }

  @seal = seal_if_funded(@pledges, @goal, now)
}

// Returns the pledge that the request leaves this name with, or fails with the first reason to
// refuse it.
fn Ledger.decide_before_seal(self, name: Name, request: Request) -> Pledge? {
  current = @pledges.get(name)
  if request is :change(pledge) and pledge.names(name) { fail Refusal.depends_on_self }

  // A pledge under an old spelling mustn't be doubled, or taken for no pledge. It stops `fill` even
  // beside a plain one, since both would be sealed and the limit would cover just one.
  if (current is none or request is :fill(_, _))
      and any_old_spelling(@pledges, name) is some(saved) {
    fail Refusal.old_spelling(saved)
  }

  if request is :add(pledge) and pledge.names(name) { fail Refusal.depends_on_self }
  if current is none and request is :change(_) | :withdraw(_) { fail Refusal.no_pledge }
  if current is some(saved) and not request.is_from(saved.account) { fail Refusal.other_account }

  match request {
    :add(pledge) => {
      saved = current else return pledge
      if not pledge.repeats(saved) { fail Refusal.already_pledged }
      saved
    }
    :change(pledge) => pledge
    :withdraw(_) => none
    :fill(limit, account) => {
      figure = figures.figure(@pledges, @goal, name) else fail Refusal.no_figure
      if figure > limit { fail Refusal.over_limit(figure) }
      Pledge { amount: figure, conditions: current?.conditions else [], account }
    }
  }
}

// Nothing can change any more, so this fails unless the request asks for what's already so.
fn Ledger.decide_after_seal(self, seal: Seal, name: Name, request: Request) {
  if seal.group.has(name) {
    sealed = @pledges[name]
    is_repeat = match request {
      :add(pledge) | :change(pledge) => pledge.repeats(sealed)
      :withdraw(_) => false
      :fill(limit, account) => sealed.account == account and sealed.amount <= limit
    }

    if not is_repeat { fail Refusal.sealed }
  } else if request is :withdraw(account) and @pledges.get(name) is some(set_aside) {
    if set_aside.account != account { fail Refusal.other_account }
  } else if seal.group.any(saved => names.is_old_spelling_of(saved, name)) {
    fail Refusal.sealed
  } else if request is :withdraw(_) {
    fail Refusal.no_pledge
  } else {
    fail Refusal.closed
  }
}

// Replaces the goal, or fails with a Refusal. The pledges may already fund a lower one. A funded
// project can't stay open, so then the goal is refused unless it may seal them.
pub fn Ledger.correct_goal(edit self, goal: Amount, may_seal: Bool, now: Moment) {
  // Only a new goal is refused, and only if it's too late or would seal without being meant to.
  claim fails
    == (goal != old @goal
      and ((old @seal) is not none or (not may_seal and not nobody_can_fund(old @pledges, goal))))
  claim (fails Refusal.goal_sealed) == (fails and (old @seal) is not none)
  claim if fails Refusal.goal_would_seal(binding) {
    any group: Group {
      supports_itself(@pledges, group)
        and leaves_nobody_out(@pledges, group)
        and given(@pledges, group) == binding
    }
  }

  claim if fails { identical(self, old self) } else { @goal == goal }

  // No pledge is lost or altered, so an `--if-total` doesn't follow the goal.
  claim @title == old @title and identical(@pledges, old @pledges)

  // Nobody is bound by a group that falls short of the new goal, and no group that funds it is left
  // waiting.
  claim if succeeds and (old @seal) is none {
    if @seal is some(seal) {
      supports_itself(@pledges, seal.group)
        and leaves_nobody_out(@pledges, seal.group)
        and given(@pledges, seal.group) >= goal.units
    } else {
      nobody_can_fund(@pledges, goal)
    }
  }

  // A dearer quote never binds anyone, and nor does running the command again.
  claim if (old @seal) is none and nobody_can_fund(old @pledges, old @goal) and goal >= old @goal {
    @seal is none
  }

  if @seal is not none {
    if goal != @goal { fail Refusal.goal_sealed }
    return
  }

  seal = seal_if_funded(@pledges, goal, now)
  if seal is some(due) and goal != @goal and not may_seal {
    fail Refusal.goal_would_seal(search.total_of(@pledges, due.group))
  }

  @goal = goal
  @seal = seal
}

fn seal_if_funded(pledges: Pledges, goal: Amount, now: Moment) -> Seal? {
  group = search.largest_group(pledges)

  // No group gives more than the largest, so there's no need to try any other.
  proof support.largest_gives_most(pledges, group)
  if search.total_of(pledges, group) >= goal.units { Seal { group, at: now } } else { none }
}
