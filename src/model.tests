// A slow, plain version of the rules, written from SPEC.md and NOTES.md, and small pledges to try
// it on. It calls none of the program's logic.
import ./ledger { Refusal }
import ./money { Amount }
import ./names { Name }
import ./pledges { Condition, Group, Pledge, Pledges }

// Few people and small amounts make cycles, ties and exact totals common.
pub table Person | shown: Str {
  ama            | "ama"
  kofi           | "kofi"
  esi            | "esi"
  ngolo          | "n'golo"
  saad           | "sa'ad n'diaye"
}

pub type Small = Int where 1 <= it <= 4
pub type Target = Int where 1 <= it <= 12
pub type Wish = gives(Person, Small?) | total(Target)

// The number of wishes is drawn by itself, since a list within a drawn list seldom has three items.
pub data Offer { person: Person, amount: Small, wish_count: WishCount, pool: [Wish; 4] }
pub type WishCount = Int where 0 <= it <= 4

pub fn Offer.wishes(self) -> [Wish] { @pool[..@wish_count] }

pub type Step =
  | add(Offer)
  | change(Offer)
  | withdraw(Person)
  | fill(Person, limit: Small)
  | goal(Target, may_seal: Bool)

pub data Action { step: Step, actor: Actor }
pub type Actor = Int where 0 <= it <= 3

pub fn Person.member(self) -> Name { Name.of(@shown) else panic("each is a valid name") }

pub fn whole(amount: Int) -> Amount { Amount.units(amount * 100) }

pub fn Offer.pledge(self, account: Int = 0) -> Pledge {
  conditions = @wishes().map(wish => match wish {
    :gives(person, least) => Condition.gives(person.member(), least.map(n => whole(n)))
    :total(least) => Condition.total(whole(least))
  })

  Pledge { amount: whole(@amount), conditions, account }
}

// This is none for a step that isn't about a member.
pub fn Step.member(self) -> Name? {
  match self {
    :add(offer) | :change(offer) => offer.person.member()
    :withdraw(person) | :fill(person, _) => person.member()
    :goal(_, _) => none
  }
}

// Most steps come from one account, so that most changes and withdrawals take effect.
pub fn Action.account(self) -> Int {
  if @actor == 3 { 1001 } else { 0 }
}

pub fn cents_from(pledges: Pledges, members: [Name]) -> Int {
  members.sum(name => pledges[name].amount.units)
}

pub fn is_met(condition: Condition, pledges: Pledges, members: [Name]) -> Bool {
  match condition {
    :gives(other, none) => members.has(other)
    :gives(other, some(least)) => members.has(other) and pledges[other].amount >= least
    :total(least) => cents_from(pledges, members) >= least.units
  }
}

fn is_content(pledges: Pledges, members: [Name]) -> Bool {
  members.all(name => pledges[name].conditions.all(wanted => is_met(wanted, pledges, members)))
}

// Tries every subset, and keeps the biggest one in which everybody's conditions are met.
pub fn best_group(pledges: Pledges) -> Group {
  var subsets: List<List<Name>> = [[]]
  for name, _ in pledges { subsets += subsets.map(subset => subset + [name]) }
  best = subsets.filter(subset => is_content(pledges, subset)).max_by(subset => subset.size)
    else panic("the empty group is always content")
  Set.of(best)
}

// The name's pledge at another amount. One with no pledge gives unconditionally.
fn offered(pledges: Pledges, name: Name, amount: Amount, account: Int) -> Pledge {
  Pledge { amount, conditions: pledges.get(name)?.conditions else [], account }
}

// Tries each amount in turn. The model's amounts and targets are whole and at most 12, so nothing
// changes between one cent and 1, between two whole amounts or above 12.
pub fn figure(pledges: Pledges, goal: Target, name: Name) -> Amount? {
  for amount in [Amount.units(1)] + List.filled_by(12, below => whole(below + 1)) {
    var tried = copy pledges
    tried[name] = offered(pledges, name, amount, account: 0)
    best = best_group(tried)
    if best.has(name) and cents_from(tried, best.keys()) >= goal * 100 { return amount }
  }

  none
}

// What a pledge says, with each of its conditions once and in alphabetical order.
fn in_words(pledge: Pledge) -> Text {
  var conditions = pledge.conditions.map(condition => "{condition}").sorted()
  conditions.dedup()
  "{pledge.amount} from {pledge.account} if {conditions}"
}

pub data Project { goal: Target, pledges: Pledges = Map(), sealed: Group? = none }

// Takes a step, or returns why it's refused.
pub fn Project.take_step(edit self, step: Step, account: Int) -> Refusal? {
  refusal = @refusal(step, account)
  if refusal is not none or @sealed is not none { return refusal }

  match step {
    :add(offer) if @pledges.has(offer.person.member()) => {}
    :add(offer) | :change(offer) => @pledges[offer.person.member()] = offer.pledge(account)
    :withdraw(person) => @pledges.retain((member, _) => member != person.member())
    :fill(person, limit) => {
      name = person.member()
      amount = figure(@pledges, @goal, name) else return :no_figure(name)
      if amount > whole(limit) { return :over_limit(name, amount) }
      @pledges[name] = offered(@pledges, name, amount, account)
    }
    :goal(goal, _) => @goal = goal
  }

  best = best_group(@pledges)
  if cents_from(@pledges, best.keys()) >= @goal * 100 { @sealed = best }
  none
}

fn Project.refusal(self, step: Step, account: Int) -> Refusal? {
  if step is :goal(goal, may_seal) {
    if goal == @goal { return none }
    if @sealed is not none { return :goal_sealed }
    supported = cents_from(@pledges, best_group(@pledges).keys())
    return if may_seal or supported < goal * 100 { none } else { :goal_would_seal(supported) }
  }

  name = step.member() else panic("every other step is about a member")
  current = @pledges.get(name)
  is_bound = @sealed is some(group) and group.has(name)
  is_foreign = current is some(pledge) and pledge.account != account
  if step is :fill(_, limit) {
    if is_bound {
      return if is_foreign or @pledges[name].amount > whole(limit) { :sealed(name) } else { none }
    }

    if @sealed is not none { return :closed(name) }
    return if is_foreign { :other_account(name) } else { none }
  }

  if step is :add(offer) | :change(offer) {
    is_repeat = current is some(saved) and in_words(saved) == in_words(offer.pledge(account))
    if is_bound {
      return if is_repeat { none } else { :sealed(name) }
    }

    if @sealed is not none { return :closed(name) }
    if offer.wishes().any(wish => wish is :gives(other, _) and other == offer.person) {
      return :depends_on_self(name)
    }

    if step is :add(_) and not is_foreign {
      return if current is none or is_repeat { none } else { :already_pledged(name) }
    }
  }

  if current is none { return :no_pledge(name) }
  if is_bound { return :sealed(name) }
  if is_foreign { :other_account(name) } else { none }
}
