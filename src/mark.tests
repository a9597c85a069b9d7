const columns: List<Name> = ["payee", "amount"]
const typed: List<Value> = ["Ann", "5"]

fn finding_for(body: Str) -> Finding { json.decode<Report>(body).to_finding(typed, columns) }

test "corrections replace the values that they name" {
  expect finding_for(`{"result":"wrong","corrections":{"amount":"6"}}`) == :corrected(["Ann", "6"])
  expect finding_for(`{"result":"wrong","corrections":{"payee":""}}`) == :corrected(["", "5"])
}

test "a report that contradicts itself or names an unknown column is refused" {
  body = each(
    `{"result":"wrong"}`,
    `{"result":"wrong","corrections":{"amount":"5"}}`,
    `{"result":"wrong","corrections":{"amount":"6","tax":"1"}}`,
    `{"result":"wrong","corrections":{"":"6"}}`,
    `{"result":"correct","corrections":{"amount":"6"}}`,
    `{"result":"no_original","corrections":{"amount":"6"}}`,
  )
  expect finding_for(body) fails error.Error { status: 400, .. }
}

test "a finding's report reads back as the same finding" {
  finding = each(Finding.correct, Finding.no_original, Finding.corrected(["Ann", "6"]))
  expect finding.to_report(typed, columns).to_finding(typed, columns) == finding
}
