// What is typed for each of the model's steps, and what the program should then say. It's written
// apart from report.stet, and calls none of the program's logic. The model's amounts are small,
// so they have no commas.
import shlex
import sim
import ./model { Person, Project, Step }
import ./names { Name }
import ./pledges { Condition, Group }

// Draws one of the ways to type this member's name, so it differs from one mention to the next.
pub fn spelled(person: Person) -> Text {
  keys = person.shown.char_list().map(char => match char {
    '\'' => sim.one_of<Text>(["'", "‘", "’", "ʼ"])
    ' ' => sim.one_of<Text>([" ", "  "])
    else => sim.one_of(["{char}", "{char}".upper_ascii()])
  })

  shlex.quote(keys.join(""))
}

pub fn typed(step: Step) -> Text {
  (verb, offer) = match step {
    :add(offer) => ("pledge", offer)
    :change(offer) => ("change", offer)
    :withdraw(person) => return "withdraw {spelled(person)}"
    :fill(person, limit) => return "fill {spelled(person)} --up-to {limit}"
    :goal(goal, may_seal) => return if may_seal { "goal {goal} --seal" } else { "goal {goal}" }
  }

  options = offer.wishes().map(wish => match wish {
    :gives(person, none) => "--if {spelled(person)}"
    :gives(person, some(least)) => "--if {spelled(person)}={least}"
    :total(least) => "--if-total {least}"
  })

  terms = if options.is_empty() { "--unconditional" } else { options.join(" ") }
  "{verb} {spelled(offer.person)} {offer.amount} {terms}"
}

// The command line takes one --if-total at most, and a pledge lists it last.
pub fn typable(drawn: Step) -> Step {
  var step = copy drawn
  if edit step is :add(offer) | :change(offer) {
    givers = offer.wishes().filter(wish => wish is :gives(_, _))
    totals = offer.wishes().filter(wish => wish is :total(_))
    kept = givers + totals.first_items(1)
    offer.wish_count = kept.size
    for at, wish in kept { offer.pool[at] = wish }
  }

  step
}

fn amount(cents: Int) -> Text { "{cents / 100}.{(cents % 100).zero_pad(2)}" }

fn conditions(wanted: [Condition]) -> Text {
  wanted
    .map(condition => match condition {
      :gives(name, none) => "{name} gives"
      :gives(name, some(least)) => "{name} gives at least {amount(least.units)}"
      :total(least) => "the total reaches {amount(least.units)}"
    })
    .join(" and ")
}

fn terms(project: Project, name: Name) -> Text {
  pledge = project.pledges[name]
  joint = if pledge.conditions.is_empty() { "" } else { " if " }
  "{amount(pledge.amount.units)}{joint}{conditions(pledge.conditions)}"
}

fn standing(project: Project, group: Group, name: Name) -> Text {
  if project.sealed is not none {
    return if group.has(name) { "sealed" } else { "not counted" }
  }

  if group.has(name) { return "supported" }
  unmet = project.pledges[name].conditions.filter(
    condition => not model.is_met(condition, project.pledges, group.keys() + [name])
  )
  "set aside until {conditions(unmet)}"
}

pub fn report(project: Project, members: [Name]) -> Text {
  group = project.sealed else model.best_group(project.pledges)
  (state, kind) = if project.sealed is none { ("open", "supported") } else { ("sealed", "binding") }
  total = amount(model.cents_from(project.pledges, group.keys()))
  var text = "Well: {state}, with {total} of {project.goal}.00 {kind}\n"
  for name in members {
    if project.pledges.has(name) {
      text.add("  {name}: {terms(project, name)}: {standing(project, group, name)}\n")
    } else {
      text.add("  {name}: withdrawn\n")
    }
  }

  text
}

// What `gap NAME` says after its first line.
pub fn figure_line(project: Project, name: Name) -> Text {
  if project.sealed is not none { return "" }
  figure =
    model.figure(project.pledges, project.goal, name) else return "  {name} can't seal it alone\n"
  more =
    project.pledges.get(name).map(pledge => " ({amount(figure.units - pledge.amount.units)} more)")
  "  {name} can seal it with {amount(figure.units)}{more else ""}\n"
}

// What `gap` says after its first line. It tries everyone, whether or not a condition names them.
pub fn gap_lines(project: Project) -> Text {
  if project.sealed is not none { return "" }
  newcomer = model.figure(project.pledges, project.goal, "stranger") else panic("it always has one")
  var nearer = List<(Int, Name)>()
  for name in Person.all.map(person => person.member()) {
    figure = model.figure(project.pledges, project.goal, name) else continue
    new_money = figure.units - (project.pledges.get(name)?.amount.units else 0)
    if new_money < newcomer.units { nearer.push((new_money, name)) }
  }

  "A newcomer can seal it with {amount(newcomer.units)}\n"
    + nearer.sorted().map(((_, name)) => figure_line(project, name)).join("")
}

// This is none if the member shouldn't have a notice.
pub fn notice(project: Project, name: Name) -> Text? {
  group = try project.sealed
  pledge = try project.pledges.get(name)
  givers = if group.size == 1 { "1 member" } else { "{group.size} members" }
  total = amount(model.cents_from(project.pledges, group.keys()))
  verdict = if group.has(name) {
    "It is sealed and binding. You owe {amount(pledge.amount.units)}."
  } else {
    "Its conditions weren't met, so it isn't counted. You owe nothing."
  }

  """
    To {name}

    Well was funded on 2027-03-01 (UTC).
    {givers} will give {total} toward its goal of {project.goal}.00.

    Your pledge was {terms(project, name)}.
    {verdict}

    """
}
