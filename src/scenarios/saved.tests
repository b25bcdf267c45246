// Ledgers as an earlier version saved them. The JSON is spelled out here, and isn't made by the
// program, so that a change to its format can't go unnoticed.
import server/scenarios { write_file }
import ../main { with_folder }

// The amount and the list of conditions are in JSON.
pub fn saved_pledge(name: Str, amount: Str, conditions: Str = "[]", account: Int = 0) -> Text {
  "\"{name}\":\{\"amount\":{amount},\"conditions\":{conditions},\"account\":{account}}"
}

// The ledger of an open project called "Well".
pub fn saved_ledger(pledges: [Text], goal: Str = "1000.00") -> Text {
  "\{\"title\":\"Well\",\"goal\":{goal},\"pledges\":\{{pledges.join(",")}}}"
}

expect saved_ledger([saved_pledge("ama", "4.00"), saved_pledge("esi", "2", `[{"total":9}]`, 7)])
  == `{"title":"Well","goal":1000.00,"pledges":{`
    + `"ama":{"amount":4.00,"conditions":[],"account":0},`
    + `"esi":{"amount":2,"conditions":[{"total":9}],"account":7}}}`

pub fn with_ledger(saved: Str, scene: fn()) {
  with_folder(() => {
    write_file("well/ledger.json", saved)
    scene()
  })
}
