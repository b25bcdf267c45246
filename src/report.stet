// What the program tells people about a project.
import time
import ./ledger { Ledger, Seal }
import ./money { Total }
import ./names { Name }
import ./pledges { Condition, Group, Pledge }
import ./search

// The project, and every pledge in order of name.
pub fn status(ledger: Ledger) -> Text { summary(ledger, ledger.pledges.keys().sorted()) }

// The project, and where one member stands after a request.
pub fn receipt(ledger: Ledger, name: Name) -> Text {
  if ledger.pledges.has(name) { return summary(ledger, [name]) }
  summary(ledger, []) + "  {name}: withdrawn\n"
}

pub data Notice { name: Name, text: Text }

// The text is addressed to this member, and its last line says what the seal binds them to.
pub spec fn says_what_is_owed(text: Str, ledger: Ledger, name: Name) -> Bool {
  ledger.seal is some(seal)
    and ledger.pledges.get(name) is some(pledge)
    and text.starts_with("To {name}\n")
    and if seal.group.has(name) {
      text.ends_with("\nIt is sealed and binding. You owe {money.show(pledge.amount)}.\n")
    } else {
      text.ends_with("\nIts conditions weren't met, so it isn't counted. You owe nothing.\n")
    }
}

// A notice for everyone who had a pledge when the project was sealed, or none while it's open. They
// depend on the ledger alone, so any later command can write the same ones again.
pub fn notices(ledger: Ledger) -> List<Notice> {
  claim if ledger.seal is none { result.is_empty() }
  claim if ledger.seal is not none { result.map(notice => notice.name) == ledger.pledges.keys() }
  claim every notice in result { says_what_is_owed(notice.text, ledger, notice.name) }

  seal = ledger.seal else return []
  total = search.total_of(ledger.pledges, seal.group)
  ledger.pledges.map((name, pledge) => Notice {
    name,
    text: letter(ledger, seal, total, name, pledge),
  })
}

fn letter(ledger: Ledger, seal: Seal, total: Total, name: Name, pledge: Pledge) -> Text {
  claim if identical(ledger.seal, seal) and ledger.pledges.get(name) == pledge {
    says_what_is_owed(result, ledger, name)
  }

  verdict = if seal.group.has(name) {
    "It is sealed and binding. You owe {money.show(pledge.amount)}."
  } else {
    "Its conditions weren't met, so it isn't counted. You owe nothing."
  }

  """
    To {name}

    {ledger.title} was funded on {time.date(seal.at)} (UTC).
    {seal.group.size.with_noun("member", "members")} will give {money.show_total(total)} toward its goal of {money.show(ledger.goal)}.

    Your pledge was {terms(pledge)}.
    {verdict}

    """
}

fn summary(ledger: Ledger, members: [Name]) -> Text {
  group = if ledger.seal is some(seal) { seal.group } else { search.largest_group(ledger.pledges) }
  total = search.total_of(ledger.pledges, group)
  progress = "{money.show_total(total)} of {money.show(ledger.goal)}"
  var text = if ledger.seal is none {
    "{ledger.title}: open, with {progress} supported\n"
  } else {
    "{ledger.title}: sealed, with {progress} binding\n"
  }

  for name in members {
    text.add("  {name}: {terms(ledger.pledges[name])}: {standing(ledger, name, group, total)}\n")
  }

  text
}

fn standing(ledger: Ledger, name: Name, group: Group, total: Total) -> Text {
  if ledger.seal is not none {
    return if group.has(name) { "sealed" } else { "not counted" }
  }

  if group.has(name) { return "supported" }

  // The pledge would count toward its own target, if it were in.
  pledge = ledger.pledges[name]
  unmet = pledge.conditions.filter(condition => {
    not search.is_met(condition, ledger.pledges, group, total + pledge.amount.units)
  })

  "set aside until {list(unmet)}"
}

fn terms(pledge: Pledge) -> Text {
  amount = money.show(pledge.amount)
  if pledge.conditions.is_empty() { amount } else { "{amount} if {list(pledge.conditions)}" }
}

fn list(conditions: [Condition]) -> Text {
  conditions.map(condition => condition.describe()).join(" and ")
}
