// An entry for a map of pledges, which other modules' tests use.
pub fn pledge(name: Name, amount: Amount, conditions: [Condition] = []) -> (Name, Pledge) {
  (name, Pledge { amount, conditions, account: 0 })
}
