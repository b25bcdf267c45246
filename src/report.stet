// What the program tells people about a project.
import time
import ./figures
import ./ledger { Ledger, Seal, Title }
import ./money { Amount, Money, Total }
import ./names { Name }
import ./pledges { Condition, Group, Pledge }
import ./search
import ./support { can_be_in, given, leaves_nobody_out, supports_itself }

// The line says whether the project is sealed, and if so, how much is binding.
spec fn says_if_sealed(line: Str, ledger: Ledger) -> Bool {
  if ledger.seal is some(seal) {
    any total: Total {
      total == given(ledger.pledges, seal.group)
        and line.starts_with("{ledger.title}: sealed, with {money.show_total(total)} of ")
    }
  } else {
    line.starts_with("{ledger.title}: open, ")
  }
}

// The line shows this member's pledge, and says whether it counts.
spec fn says_where_they_stand(line: Str, ledger: Ledger, name: Name) -> Bool {
  pledge = ledger.pledges.get(name) else return line == "  {name}: withdrawn"
  start = "  {name}: {terms(pledge)}: "
  if ledger.seal is some(seal) {
    line == start + if seal.group.has(name) { "sealed" } else { "not counted" }
  } else if can_be_in(ledger.pledges, name) {
    line == start + "supported"
  } else {
    line.starts_with(start + "set aside until ")
  }
}

// The lines are about the project, and then about each of these members.
pub spec fn reports_on(lines: [Text], ledger: Ledger, members: [Name]) -> Bool {
  lines.size == 1 + members.size
    and says_if_sealed(lines[0], ledger)
    and every at, name in members { says_where_they_stand(lines[1 + at], ledger, name) }
}

// A line for the project, and one for every pledge in order of name.
pub fn status(ledger: Ledger) -> List<Text> {
  claim reports_on(result, ledger, ledger.pledges.keys().sorted())

  summary(ledger, ledger.pledges.keys().sorted())
}

// A line for the project, and after a request, one for where its member stands.
pub fn receipt(ledger: Ledger, member: Name?) -> List<Text> {
  claim reports_on(result, ledger, if member is some(name) { [name] } else { [] })

  if member is some(name) { summary(ledger, [name]) } else { summary(ledger, []) }
}

// The line shows this figure, and the new money if the name has a pledge.
spec fn shows_figure(line: Str, ledger: Ledger, name: Name, figure: Amount?) -> Bool {
  amount = figure else return line == "  {name} can't seal it alone"
  start = "  {name} can seal it with {money.show(amount)}"
  pledge = ledger.pledges.get(name) else return line == start
  any more: Money {
    more.units == amount.units - pledge.amount.units
      and line == start + " ({money.show(more)} more)"
  }
}

pub spec fn reports_gap(lines: [Text], ledger: Ledger, asked: Name?) -> Bool {
  lines.size >= 1
    and says_if_sealed(lines[0], ledger)
    and if ledger.seal is not none {
      lines.size == 1
    } else if asked is some(name) {
      lines.size == 2 and any figure: Amount? {
        figures.is_figure_of(ledger.pledges, ledger.goal, name, figure)
          and shows_figure(lines[1], ledger, name, figure)
      }
    } else {
      any found: figures.Gap {
        found.is_right(ledger.pledges, ledger.goal)
          and lines.size == 2 + found.nearer.size
          and lines[1] == "A newcomer can seal it with {money.show(found.newcomer)}"
          and every at, prospect in found.nearer {
            shows_figure(lines[2 + at], ledger, prospect.name, prospect.figure)
          }
      }
    }
}

// A line for the project. While it's open, this name's figure follows, or with no name, the figures
// of a newcomer and of everyone who needs less.
pub fn gap(ledger: Ledger, asked: Name?) -> List<Text> {
  claim reports_gap(result, ledger, asked)

  heading = summary(ledger, [])
  if ledger.seal is not none { return heading }
  if asked is some(name) {
    return heading + [figure_line(ledger, name, figures.figure(ledger.pledges, ledger.goal, name))]
  }

  found = figures.gap(ledger.pledges, ledger.goal)
  heading
    + ["A newcomer can seal it with {money.show(found.newcomer)}"]
    + found.nearer.map(prospect => figure_line(ledger, prospect.name, prospect.figure))
}

fn figure_line(ledger: Ledger, name: Name, figure: Amount?) -> Text {
  claim shows_figure(result, ledger, name, figure)

  amount = figure else return "  {name} can't seal it alone"
  line = "  {name} can seal it with {money.show(amount)}"
  pledge = ledger.pledges.get(name) else return line
  "{line} ({money.show(amount - pledge.amount)} more)"
}

pub data Notice { name: Name, text: Text }

// The text is addressed to this member, and its last line says what the seal binds them to.
pub spec fn says_what_is_owed(text: Str, ledger: Ledger, name: Name) -> Bool {
  ledger.seal is some(seal)
    and ledger.pledges.get(name) is some(pledge)
    and text.starts_with("To {name}\n")
    and if seal.group.has(name) {
      text.ends_with("\nIt is sealed and binding. You owe {money.show(pledge.amount)}.\n")
    } else {
      text.ends_with("\nIts conditions weren't met, so it isn't counted. You owe nothing.\n")
    }
}

// A notice for everyone who had a pledge when the project was sealed, or none while it's open. They
// depend on the ledger alone, so any later command can write the same ones again.
pub fn notices(ledger: Ledger) -> List<Notice> {
  claim if ledger.seal is none { result.is_empty() }
  claim if ledger.seal is not none { result.map(notice => notice.name) == ledger.pledges.keys() }
  claim every notice in result { says_what_is_owed(notice.text, ledger, notice.name) }

  seal = ledger.seal else return []
  total = search.total_of(ledger.pledges, seal.group)
  ledger.pledges.map((name, pledge) => Notice {
    name,
    text: letter(ledger, seal, total, name, pledge),
  })
}

fn letter(ledger: Ledger, seal: Seal, total: Total, name: Name, pledge: Pledge) -> Text {
  claim if identical(ledger.seal, seal) and ledger.pledges.get(name) == pledge {
    says_what_is_owed(result, ledger, name)
  }

  verdict = if seal.group.has(name) {
    "It is sealed and binding. You owe {money.show(pledge.amount)}."
  } else {
    "Its conditions weren't met, so it isn't counted. You owe nothing."
  }

  """
    To {name}

    {ledger.title} was funded on {time.date(seal.at)} (UTC).
    {seal.group.size.with_noun("member", "members")} will give {money.show_total(total)} toward its goal of {money.show(ledger.goal)}.

    Your pledge was {terms(pledge)}.
    {verdict}

    """
}

// Besides the name and the title, a notice's first three lines have 38 bytes of words, date and
// line ends. The rest is to spare, as for an editor that ends lines with CR LF.
const heading_words_size = 56

// This many bytes hold a notice's first three lines, even with the longest name.
pub fn heading_size(title: Title) -> Size {
  names.longest_name_bytes + title.size + heading_words_size
}

// Returns whether a file that starts with these bytes is a notice that a project of this title was
// funded. Only the first three lines count, so a notice that has been added to is still one.
pub fn starts_notice(start: [u8], title: Title) -> Bool {
  text = start.utf8_lossy()
  [address, "", news, ..] = text.lines() else return false
  date = news.strip_prefix("{title} was funded on ")?.strip_suffix(" (UTC).") else return false
  address.starts_with("To ") and time.Date.parse(date) is not none
}

fn summary(ledger: Ledger, members: [Name]) -> List<Text> {
  claim reports_on(result, ledger, members)

  group = if ledger.seal is some(seal) { seal.group } else { search.largest_group(ledger.pledges) }
  total = search.total_of(ledger.pledges, group)
  [headline(ledger, total)] + members.map(name => line_about(ledger, name, group, total))
}

fn headline(ledger: Ledger, total: Total) -> Text {
  proved require if ledger.seal is some(seal) { total == given(ledger.pledges, seal.group) }
  claim says_if_sealed(result, ledger)

  progress = "{money.show_total(total)} of {money.show(ledger.goal)}"
  if ledger.seal is none {
    "{ledger.title}: open, with {progress} supported"
  } else {
    "{ledger.title}: sealed, with {progress} binding"
  }
}

fn line_about(ledger: Ledger, name: Name, group: Group, total: Total) -> Text {
  proved require if ledger.seal is some(seal) {
    group == seal.group
  } else {
    supports_itself(ledger.pledges, group) and leaves_nobody_out(ledger.pledges, group)
  }

  claim says_where_they_stand(result, ledger, name)

  pledge = ledger.pledges.get(name) else return "  {name}: withdrawn"
  "  {name}: {terms(pledge)}: {standing(ledger, name, group, total)}"
}

fn standing(ledger: Ledger, name: Name, group: Group, total: Total) -> Text {
  if ledger.seal is not none {
    return if group.has(name) { "sealed" } else { "not counted" }
  }

  if group.has(name) { return "supported" }

  // The pledge would count toward its own target, if it were in.
  pledge = ledger.pledges[name]
  unmet = pledge.conditions.filter(condition => {
    not search.is_met(condition, ledger.pledges, group, total + pledge.amount.units)
  })

  "set aside until {list(unmet)}"
}

fn terms(pledge: Pledge) -> Text {
  claim if pledge.conditions.is_empty() {
    result == money.show(pledge.amount)
  } else {
    result.starts_with("{money.show(pledge.amount)} if ")
  }

  amount = money.show(pledge.amount)
  if pledge.conditions.is_empty() { amount } else { "{amount} if {list(pledge.conditions)}" }
}

fn list(conditions: [Condition]) -> Text {
  conditions.map(condition => condition.describe()).join(" and ")
}
