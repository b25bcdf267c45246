import ./model { Action, Project, Target }
import ./pledges { Condition }

fn Ledger.ask(edit self, name: Name, request: Request) { @apply(name, request, Moment.epoch()) }

fn offer(amount: Amount, conditions: [Condition] = []) -> Pledge {
  Pledge { amount, conditions, account: 0 }
}

// Ama and Kofi are sealed, and Esi was set aside.
fn funded() -> Ledger {
  var ledger = Ledger.new("Well", 100)
  ledger.ask("esi", :add(offer(500, [:gives("yaw", none)])))
  ledger.ask("ama", :add(offer(60, [:gives("kofi", none)])))
  ledger.ask("kofi", :add(offer(40, [:gives("ama", none)])))
  ledger
}

test "the group is sealed when it reaches the goal, and not a cent before" {
  var ledger = Ledger.new("Well", 100)
  ledger.ask("ama", :add(offer(99.99)))
  expect ledger.seal is none
  ledger.ask("ama", :change(offer(100)))
  expect ledger.binds("ama")
}

test "a pledge that was set aside isn't sealed" {
  expect funded().seal?.group == Set.of<Name>(["ama", "kofi"])
}

test "a withdrawn pledge isn't counted, and a change doesn't bring it back" {
  var ledger = Ledger.new("Well", 100)
  ledger.ask("ama", :add(offer(60)))
  ledger.ask("ama", :withdraw(0))
  expect ledger.ask("ama", :change(offer(70))) fails :no_pledge("ama")
  expect ledger.ask("ama", :withdraw(0)) fails :no_pledge("ama")
  ledger.ask("kofi", :add(offer(40)))
  expect ledger.seal is none
}

test "a pledge isn't replaced by accident, or from another account" {
  var ledger = Ledger.new("Well", 100)
  ledger.ask("ama", :add(offer(60)))
  ledger.ask("ama", :add(offer(60)))
  expect ledger.ask("ama", :add(offer(70))) fails :already_pledged("ama")
  expect ledger.ask("ama", :change(offer(70, [:gives("ama", none)]))) fails :depends_on_self("ama")
  expect ledger.ask("ama", :change(Pledge { ..offer(70), account: 7 })) fails :other_account("ama")
  expect ledger.ask("ama", :withdraw(7)) fails :other_account("ama")
  expect ledger.pledges.values() == [offer(60)]
}

test "after the seal, nothing changes" {
  var ledger = funded()
  expect ledger.ask("ama", :withdraw(0)) fails :sealed("ama")
  expect ledger.ask("ama", :change(offer(1))) fails :sealed("ama")
  expect ledger.ask("esi", :change(offer(500))) fails :closed("esi")
  expect ledger.ask("yaw", :add(offer(1))) fails :closed("yaw")

  // These ask for what's already so.
  ledger.ask("kofi", :add(offer(40, [:gives("ama", none)])))
  ledger.ask("esi", :withdraw(0))
  expect ledger == funded()
}

test "fill raises only a pledge of the same account, and a new one is that account's" {
  var ledger = Ledger.new("Well", 100)
  ledger.ask("ama", :add(offer(60)))
  expect ledger.ask("ama", :fill(100, 7)) fails :other_account("ama")
  ledger.ask("kofi", :fill(100, 7))
  expect ledger.binds("kofi") and ledger.pledges["kofi"] == Pledge { ..offer(40), account: 7 }
}

test "fill is refused for each old spelling in turn, whoever made the pledges" {
  (plain, curly) = (each(0, 7), each(0, 7))
  pledges = Map.of_pairs<Name, Pledge>([
    ("n'golo", Pledge { ..offer(1), account: plain }),
    ("n’golo", Pledge { ..offer(1), account: curly }),
    ("n‘golo", offer(1, [:gives("yaw", none)])),
  ])
  var ledger = Ledger { ..Ledger.new("Well", 100), pledges }
  expect ledger.ask("n'golo", :fill(100, 0)) fails :old_spelling("n'golo", "n’golo")
  ledger.ask("n’golo", :withdraw(curly))
  expect ledger.ask("n'golo", :fill(100, 0)) fails :old_spelling("n'golo", "n‘golo")
  ledger.ask("n‘golo", :withdraw(0))
  ledger.ask("n'golo", :fill(100, plain))
  expect ledger.binds("n'golo")
}

test "after the seal, a member is told that he's bound just if some spelling of his is" {
  bound = each<Name>("n’golo", "n‘golo", "n’diaye")
  has_plain_pledge = each(false, true)
  waiting = offer(1, [:gives("yaw", none)])
  var pledges = Map.of_pairs<Name, Pledge>([("n’golo", waiting), ("n‘golo", waiting)])
  if has_plain_pledge { pledges["n'golo"] = waiting }
  pledges[bound] = offer(60)
  var ledger = Ledger { ..Ledger.new("Well", 100), pledges }
  ledger.ask("ama", :add(offer(40)))

  is_out = bound == "n’diaye"
  var told: Refusal? = none
  request = each<Request>(:add(offer(60)), :change(offer(60)), :fill(60, 0), :withdraw(0))
  ledger.ask("n'golo", request) catch reason { told = reason }
  if request is not :withdraw(_) {
    expect told == if is_out { Refusal.closed("n'golo") } else { Refusal.sealed("n'golo") }
  } else if has_plain_pledge {
    expect told is none
  } else {
    expect told == if is_out { Refusal.no_pledge("n'golo") } else { Refusal.sealed("n'golo") }
  }
}

test "after the seal, fill succeeds only for this account's pledge, sealed within the limit" {
  var ledger = funded()
  ledger.ask("ama", :fill(each<Amount>(60, 60.01), 0))
  expect ledger.ask("ama", :fill(59.99, 0)) fails :sealed("ama")
  expect ledger.ask("ama", :fill(60, 7)) fails :sealed("ama")
  outsider = each<Name>("esi", "yaw")
  expect ledger.ask(outsider, :fill(500, 0)) fails Refusal.closed(outsider)
  expect ledger == funded()
}

fn Ledger.correct(edit self, goal: Amount, may_seal: Bool = false) {
  @correct_goal(goal, may_seal, Moment.epoch())
}

test "a new goal leaves the pledges alone, even a target that was equal to the old one" {
  var ledger = Ledger.new("Well", 100)
  ledger.ask("ama", :add(offer(60)))
  ledger.ask("kofi", :add(Pledge { ..offer(30, [:total(100)]), account: 7 }))
  before = copy ledger
  goal = each<Amount>(60.01, 90, 100, 100.01, Amount.units(Int.max_value()))
  ledger.correct(goal, may_seal: each(false, true))
  expect ledger == Ledger { ..before, goal }
}

test "a goal that the pledges already fund seals the whole of the largest group, if it may" {
  var ledger = Ledger.new("Well", 1000)
  for name, pledge in funded().pledges { ledger.ask(name, :add(pledge)) }
  ledger.correct(100.01)
  expect ledger.seal is none

  goal = each<Amount>(100, 0.01)
  before = copy ledger
  expect ledger.correct(goal) fails :goal_would_seal(10_000)
  expect ledger == before
  ledger.correct(goal, may_seal: true)
  expect ledger == Ledger { ..funded(), goal }
}

// Only a hand edit can leave a funded project open.
test "repeating the goal never needs leave to seal, and even a higher one does" {
  var ledger = Ledger { ..funded(), goal: 90, seal: none }
  expect ledger.correct(100) fails :goal_would_seal(10_000)
  ledger.correct(90)
  expect ledger == Ledger { ..funded(), goal: 90 }
}

test "a project that nobody supports stays open, however low its goal" {
  var ledger = Ledger.new("Well", 100)
  ledger.correct(0.01)
  expect ledger == Ledger.new("Well", 0.01)
}

test "after the seal, only the goal that the project has is accepted" {
  var ledger = funded()
  may_seal = each(false, true)
  ledger.correct_goal(100, may_seal, Moment.epoch() + 24h)
  expect ledger.correct(each<Amount>(99.99, 100.01), may_seal) fails :goal_sealed
  expect ledger == funded()
}

fn Ledger.act(edit self, action: Action) {
  account = action.account()
  match action.step {
    :add(added) => @ask(added.person.member(), :add(added.pledge(account)))
    :change(changed) => @ask(changed.person.member(), :change(changed.pledge(account)))
    :withdraw(person) => @ask(person.member(), :withdraw(account))
    :fill(person, limit) => @ask(person.member(), :fill(model.whole(limit), account))
    :goal(goal, may_seal) => @correct(model.whole(goal), may_seal)
  }
}

test "any run of requests, from any accounts, goes as the model says" (
  goal: Target,
  actions: List<Action>,
) {
  var ledger = Ledger.new("Well", model.whole(goal)), project = Project { goal }
  for action in actions {
    var refusal: Refusal? = none
    ledger.act(action) catch reason { refusal = reason }

    expect refusal == project.take_step(action.step, action.account())
    expect ledger.pledges == project.pledges and ledger.seal?.group == project.sealed
    expect ledger.goal == model.whole(project.goal)
  }
}

test "a ledger that an earlier version saved is read, and would be saved the same" {
  saved = `{"title":"Well","goal":100.00,"pledges":{`
    + `"esi":{"amount":500.00,"conditions":[{"gives":["yaw",null]}],"account":1001},`
    + `"ama":{"amount":60.00,"conditions":[{"gives":["kofi",40.00]},{"total":100.00}],"account":0},`
    + `"kofi":{"amount":40.00,"conditions":[],"account":0}},`
    + `"seal":{"group":["kofi","ama"],"at":"2027-01-09T11:14:18.566581Z"}}`
  ledger = json.decode_saved<Ledger>(saved)
  expect ledger.binds("ama") and ledger.binds("kofi") and not ledger.binds("esi")
  expect ledger.pledges["ama"] == offer(60, [:gives("kofi", 40), :total(100)])
  expect json.encode(ledger) == saved
}
