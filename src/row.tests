fn sent(values: Str) -> SentRow {
  json.decode<SentRow>(`{"reference":"r1","typist":"Tom","values":` + values + "}")
}

test "values are stored in the columns' order" {
  expect from_sent([sent(`{"amount":"5","payee":""}`)], ["payee", "amount"])[0].values == ["", "5"]
}

test "a row with a missing, extra or misspelled column is refused" {
  values =
    each(`{"payee":"A"}`, `{"payee":"A","amount":"5","tax":"1"}`, `{"payee":"A","amont":"5"}`)
  expect from_sent([sent(values)], ["payee", "amount"]) fails error.Error { status: 400, .. }
}
