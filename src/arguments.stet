// What can be typed on the command line. The comments here are the program's help.
import cli
import ./ledger { Title }
import ./money { Amount, Money }
import ./names { Name }
import ./pledges { Condition, Pledge }

// Collects conditional pledges in a shared folder, and seals them once they fund the project.
pub data Options { folder: cli.File, command: Command }

pub type Command =
  | open(title: Title, Open)                          // start a project in the folder
  | pledge(name: Member, amount: TypedAmount, Terms)  // make a pledge
  | change(name: Member, amount: TypedAmount, Terms)  // replace a pledge and all of its conditions
  | withdraw(name: Member)                            // take a pledge back
  | status                                            // show who is in, and what the rest wait for
  | gap(name: Member?)                                // show who could seal it, and with how much
  | fill(name: Member, Fill)                          // give whatever it takes to seal it now
  | goal(amount: TypedAmount, Correction)             // correct the goal

pub data Open {
  goal: TypedAmount,  // what the project costs
}

pub data Fill {
  limit: TypedAmount,  // the most that you'll owe in all
}

pub data Correction {
  may_seal: Bool,  // if the new goal is already funded, seal the project for good
}

// A pledge can become binding at once, so one with no conditions has to say that it means it.
pub data Terms {
  givers: List<Giver>,  // only if this member gives too, or gives at least this much
  total: TypedAmount?,  // only if the group gives this much, counting this pledge
  unconditional: Bool,  // whatever the others do
}
  where unconditional == (givers.is_empty() and total is none),
    "give either conditions (--if, --if-total) or --unconditional"

pub Options is cli.Cli { folder as "FOLDER", command as "COMMAND" }
pub Command is cli.Cli
Open is cli.Cli { goal as "--goal AMOUNT" }
Fill is cli.Cli { limit as "--up-to AMOUNT" }
Correction is cli.Cli { may_seal as "--seal" }
Terms is cli.Cli { givers as "--if NAME[=AMOUNT]", total as "--if-total AMOUNT" }

// Returns an option other than --if that's given twice, in a command line that has been read. In
// one of those, every word that starts with two dashes is an option, up to a `--`.
pub fn repeated_option(words: [Text]) -> Text? {
  var seen = Set<Text>()
  for word in words {
    if word == "--" { break }
    option = word.cut('=').0
    if option.starts_with("--") and option != "--if" and not seen.add(option) { return option }
  }

  none
}

// A name that's typed with a curly apostrophe is an old spelling too. Only `withdraw` looks at
// that.
pub data Member { name: Name, old_spelling: Name? = none }

pub Member is Shown {
  fn text(self) -> Text { @name }
}

pub Member is FromText {
  misfit = "has to be a name of 1 to 244 bytes, with no /, = or invisible characters"
  fn read(text: Str) -> Member? {
    Member { name: try names.parse(text), old_spelling: names.parse_old_spelling(text) }
  }
}

// An amount on the command line. A plain Amount there would be read by `Money.read`.
pub data TypedAmount { amount: Amount }

pub TypedAmount is Shown {
  fn text(self) -> Text { @amount.text() }
}

pub TypedAmount is FromText {
  misfit = "has to be more than 0, with at most two decimal places, as in 5000 or 12.50"
  fn read(text: Str) -> TypedAmount? { TypedAmount { amount: try money.parse(text) } }
}

pub data Giver { name: Name, at_least: Amount? }

pub Giver is Shown {
  fn text(self) -> Text {
    if @at_least is some(least) { "{@name}={least}" } else { @name }
  }
}

pub Giver is FromText {
  misfit = "has to be NAME or NAME=AMOUNT"
  fn read(text: Str) -> Giver? {
    // An amount that can't be read is refused. It never turns into "gives anything".
    claim if result is some(giver) {
      if text.cut('=').1 is some(digits) {
        giver.at_least is some(least) and Money.read(digits) == least
      } else {
        giver.at_least is none
      }
    }

    (typed, least) = text.cut('=')
    name = try names.parse(typed)
    digits = least else return Giver { name, at_least: none }
    Giver { name, at_least: try money.parse(digits) }
  }
}

// These are the conditions that were typed: all of them, in order, and no others.
pub spec fn Terms.are(self, conditions: [Condition]) -> Bool {
  conditions.size == @givers.size + (if @total is none { 0 } else { 1 })
    and (every at, giver in @givers { conditions[at] == :gives(giver.name, giver.at_least) })
    and (if @total is some(least) { conditions.last() == Condition.total(least.amount) })
}

pub fn Terms.pledge(self, amount: Amount, account: Int) -> Pledge {
  claim result.amount == amount and result.account == account and @are(result.conditions)

  // Nobody makes an unconditional pledge without saying so.
  claim result.conditions.is_empty() == @unconditional

  var conditions = @givers.map(giver => Condition.gives(giver.name, giver.at_least))
  if @total is some(least) { conditions.push(:total(least.amount)) }
  Pledge { amount, conditions, account }
}
