import ./pledges { Pledge }

// The start of the notice that this member would get, as much as is read for the title `asked`.
fn start_of_notice(title: Title, name: Name, at: Moment, asked: Title) -> List<u8> {
  var ledger = Ledger.new(title, 1)
  ledger.apply(name, :add(Pledge { amount: 1, conditions: [], account: 0 }), at)
  copy notices(ledger)[0].text.bytes.first_items(heading_size(asked))
}

test "every notice is known by its own title, and by no other" (
  typed: Text,
  more: Text,
  member: Text,
  at: Moment,
) {
  title = Title.of(typed) else "Well"
  name = names.parse(each(member, "a".repeat(names.longest_name_bytes))) else "ama"
  other = each(
    "{title}",
    "{more}",
    "{title}{more}",
    "{more}{title}",
    "{title} was funded on {time.date(at)} (UTC).{more}",
  )

  rival = Title.of(other) else return
  expect starts_notice(start_of_notice(title, name, at, rival), rival) == (rival == title)
  expect starts_notice(start_of_notice(rival, name, at, title), title) == (rival == title)
}
