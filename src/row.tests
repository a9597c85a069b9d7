fn sent(values: Str) -> SentRow {
  json.decode<SentRow>(`{"reference":"r1","typist":"Tom","values":` + values + "}")
}

test "values are stored in the columns' order" {
  expect from_sent([sent(`{"amount":"5","payee":""}`)], ["payee", "amount"])[0].values == ["", "5"]
}

test "a row with a missing, extra or misspelled column is refused" {
  values =
    each(`{"payee":"A"}`, `{"payee":"A","amount":"5","tax":"1"}`, `{"payee":"A","amont":"5"}`)
  expect from_sent([sent(values)], ["payee", "amount"]) fails error.Error { status: 400, .. }
}

// These are Unicode 17's Cc, Default_Ignorable_Code_Point and White_Space, without U+0020.
fn is_listed_as_unseen(code: Int) -> Bool {
  code is 0x0..=0x1f | 0x7f..=0x9f
    or code is 0xad | 0x34f | 0x61c | 0x115f..=0x1160 | 0x17b4..=0x17b5 | 0x180b..=0x180f
    or code is 0x200b..=0x200f | 0x202a..=0x202e | 0x2060..=0x206f | 0x3164 | 0xfe00..=0xfe0f
    or code is 0xfeff | 0xffa0 | 0xfff0..=0xfff8 | 0x1bca0..=0x1bca3 | 0x1d173..=0x1d17a
    or code is 0xe0000..=0xe0fff
    or code is 0xa0 | 0x1680 | 0x2000..=0x200a | 0x2028..=0x2029 | 0x202f | 0x205f | 0x3000
}

test "a sent reference may have any character but those that can't be seen" {
  set_time_limit(2m)
  for code in 0..=0x10ffff {
    reference = "inv{Char.of(u32(code)) else continue}1"
    body = "\{\"reference\":{json.quote(reference)},\"typist\":\"Tom\",\"values\":\{}}"
    is_taken = json.try_decode<SentRow>(body) is not none
    expect (code, is_taken) == (code, not is_listed_as_unseen(code))
    expect is_visible(reference) == is_taken
  }
}
