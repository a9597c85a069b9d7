// The four lists of rows: a batch's, its sample's, its rescue's and the main table's.
import json
import server/scenarios
import ./clients {
  amount_is, correct, fault_in, hire, invoices, set_up, team, upload, varied_invoices, with_server,
}

with scenarios

test "a batch's rows are read back in pages" {
  with_server(() => {
    acme = hire(set_up(), "acme", "supplier")
    march = upload(acme, varied_invoices(3, "march"))
    first = acme.get("{march}/rows?limit=2")
    expect first.int_at("items.size") == 2
    last = acme.get("{march}/rows?limit=2&from={first.text_at("next")}")
    expect last.body
      == `{"items":[{"row":3,"reference":"march-3","typist":"typist 2",`
        + `"values":{"payee":"payee of march","amount":"3"}}],"next":null}`
  })
}

test "each list of rows has pages of 100, and its fields in a fixed order" {
  with_server(() => {
    staff = team("0")
    path = staff.reject(invoices(101), [amount_is("8.00")] + List.filled<Text>(100, correct))
    for step in ["", "/import"] { expect staff.rescue(path, step).status() == 200 }
    lists: List<(Text, Str, Str)> = [
      ("{path}/rows", "80.00", "row reference typist values"),
      ("{path}/sample", "80.00", "row sample reference typist values mark"),
      ("{path}/rescue", "80.00", "row reference typist values mark"),
      ("/table", "8.00", "position supplier batch row reference typist values"),
    ]
    for (list, amount, fields) in lists {
      first = staff.manager.get(list)
      expect first.int_at("items.size") == 100 and first.text_at("items.0.values.amount") == amount
      expect json.decode<Map<Text, json.RawJson>>(first.json_at("items.0")).keys().join(" ")
        == fields

      last = staff.manager.get("{list}?from={first.text_at("next")}")
      expect last.int_at("items.size") == 1 and last.int_at("items.0.row") == 101
      expect last.json_at("next") == "null"
      for limit in [0, 1_001] {
        expect fault_in(staff.manager.get("{list}?limit={limit}")) == "limit"
      }
    }
  })
}
