// What the program tells people about a project.
import ./ledger { Ledger }
import ./money
import ./search

pub fn status(ledger: Ledger) -> Text {
  total = search.total_of(ledger.pledges, search.largest_group(ledger.pledges))
  "{ledger.title}: open, with {money.show_total(total)} of {money.show(ledger.goal)} supported\n"
}
