// Importing a rescue, or abandoning it.
import tasks
import server/scenarios { kill, start }
import ./clients {
  all_listed, amount_is, check_row, conflict_in, correct, hire, invoice, invoices, no_original,
  rescue_in, sampled, send, team, unmarked, with_server, wrong,
}

with scenarios

test "a rescue is imported once every row is marked, and leaves the verdict as it was" {
  set_time_limit(2m)
  with_server(() => {
    staff = team("2")
    (acme, ivy, rows) = (staff.supplier, staff.inspector, invoices(1_000))
    path = staff.reject_by_sample(rows)
    (sample, first) = (acme.get("{path}/sample?limit=1000").body, sampled(ivy, path, "first"))
    inspection = acme.get(path).json_at("inspection")
    for _ in 0..2 { expect rescue_in(staff.rescue(path)) == ("checking", 225, 5) }
    left = unmarked(ivy, path)
    expect left == List.filled_by(1_000, at => at + 1).filter(number => not first.has(number))
    expect conflict_in(send(acme, [rows[left[0] - 1]])) == "duplicate_reference rows[0].reference"

    for at, number in left {
      if at == 400 {
        kill()
        start([])
      }

      if at is 0 | 774 {
        expect conflict_in(staff.rescue(path, "/import")) == "unmarked"
      }

      report = if at < 10 { amount_is("8.00") } else if at == 10 { no_original } else { correct }
      expect check_row(ivy, path, number, report).status() == 200
    }

    expect rescue_in(acme.get(path)) == ("checking", 1_000, 16) and staff.amounts() == []
    for outsider in [acme, ivy] {
      expect outsider.post("{path}/rescue/import", "").status() == 403
    }

    var imported = List.filled_by<(Text, Text)>(1_000, at => ("inv-{at + 1}", "80.00"))
    for number in first[..5] + left[..10] { imported[number - 1].1 = "8.00" }
    _ = imported.remove(left[10] - 1)
    for _ in 0..2 {
      expect rescue_in(staff.rescue(path, "/import")) == ("imported", 1_000, 16)
      expect staff.amounts() == imported
    }

    for step in ["", "/abandon"] {
      expect conflict_in(staff.rescue(path, step)) == "rescue_over"
    }

    expect conflict_in(check_row(ivy, path, left[0], correct)) == "rescue_over"
    expect all_listed(acme, "/batches?rescue=imported&", "rows") == [1_000]
    expect acme.get(staff.record()).json_at("recent") == `["rejected"]`
    expect acme.get("{path}/sample?limit=1000").body == sample
    expect acme.get(path).json_at("inspection") == inspection

    missing = rows[left[10] - 1]
    expect conflict_in(send(acme, [missing])) == "known_error rows[0].reference"
    expect staff.waive(staff.manager, missing.reference) == 204
    expect send(acme, [missing]).status() == 201

    // An imported correction isn't a known error, as in an accepted batch.
    for number in [left[0], left[11]] {
      expect conflict_in(send(acme, [rows[number - 1]])) == "duplicate_reference rows[0].reference"
    }
  })
}

test "an import goes by the rescue's marks, even against a known error" {
  is_waived = each(true, false)
  with_server(() => {
    staff = team("2")
    path = staff.reject(invoices(3), [amount_is("8.00"), no_original, correct])
    sample = staff.supplier.get("{path}/sample").body
    expect staff.mark_sample(staff.begin(invoices(1, "march")), "first", 0) == "accepted"
    if is_waived { expect staff.waive(staff.manager, "inv-2") == 204 }
    _ = staff.rescue(path)
    expect check_row(staff.inspector, path, 2, correct).status() == 200
    expect check_row(staff.manager, path, 1, amount_is("9.00")).status() == 200
    expect rescue_in(staff.rescue(path, "/import")) == ("imported", 3, 1)
    expect staff.amounts()
      == [("march-1", "80.00"), ("inv-1", "9.00"), ("inv-2", "80.00"), ("inv-3", "80.00")]
    expect all_listed(staff.inspector, "/table?after=1&", "position") == [2, 3, 4]
    expect staff.supplier.get("{path}/sample").body == sample

    // The known errors are still there to be waived.
    expect staff.waive(staff.manager, "inv-1") == 204
    expect staff.waive(staff.manager, "inv-2") == if is_waived { 404 } else { 204 }
  })
}

test "an import leaves out a carried row with no original, even after a waiver, and frees it" {
  with_server(() => {
    staff = team("2")
    path = staff.reject(invoices(1), [no_original])
    _ = staff.rescue(path)
    expect staff.waive(staff.manager, "inv-1") == 204
    expect rescue_in(staff.rescue(path, "/import")) == ("imported", 1, 1) and staff.amounts() == []
    expect send(staff.supplier, invoices(1)).status() == 201
  })
}

test "an abandoned rescue imports nothing, and leaves what it found as known errors" {
  set_time_limit(2m)
  with_server(() => {
    staff = team("2")
    (acme, ivy, rows) = (staff.supplier, staff.inspector, invoices(1_000))
    path = staff.reject_by_sample(rows)
    for step in ["/abandon", "/import"] {
      expect conflict_in(staff.rescue(path, step)) == "no_rescue"
    }

    _ = staff.rescue(path)
    left = unmarked(ivy, path)
    for (at, report) in [(0, amount_is("7.00")), (1, no_original), (2, wrong), (2, correct)] {
      expect check_row(ivy, path, left[at], report).status() == 200
    }

    listed = acme.get("{path}/rescue?limit=1000").body
    for outsider in [acme, ivy] {
      expect outsider.post("{path}/rescue/abandon", "").status() == 403
    }

    expect rescue_in(staff.rescue(path, "/abandon")) == ("abandoned", 228, 7)
    expect ivy.get("/table").int_at("items.size") == 0
    kill()
    start([])

    expect conflict_in(send(acme, [rows[left[0] - 1]])) == "known_error rows[0].values"
    expect send(acme, [invoice("inv-{left[0]}", "Ann", "7.00")]).status() == 201
    expect conflict_in(send(acme, [rows[left[1] - 1]])) == "known_error rows[0].reference"
    expect send(acme, [rows[left[2] - 1]]).status() == 201

    // A repeat doesn't free the references that those uploads took.
    expect rescue_in(staff.rescue(path, "/abandon")) == ("abandoned", 228, 7)
    expect conflict_in(send(acme, [rows[left[2] - 1]])) == "duplicate_reference rows[0].reference"
    for step in ["", "/import"] {
      expect conflict_in(staff.rescue(path, step)) == "rescue_over"
    }

    for client in [ivy, hire(staff.manager, "ian", "inspector")] {
      expect conflict_in(check_row(client, path, left[3], correct)) == "rescue_over"
      expect conflict_in(check_row(client, path, left[1], correct)) == "rescue_over"
      expect check_row(client, path, left[1], no_original).status() == 200
    }

    expect acme.get("{path}/rescue?limit=1000").body == listed
    expect all_listed(acme, "/batches?rescue=abandoned&", "rows") == [1_000]
    expect all_listed(acme, "/batches?rescue=checking&", "rows") == []
  })
}

test "of an import and an abandonment that arrive together, just one succeeds" {
  with_server(() => {
    staff = team("2")
    path = staff.reject(invoices(2), [wrong, correct])
    _ = staff.rescue(path)
    replies =
      simulate(only: [], () => tasks.map(["/import", "/abandon"], step => staff.rescue(path, step)))
    is_imported = replies[0].status() == 200
    (won, lost) = if is_imported { (replies[0], replies[1]) } else { (replies[1], replies[0]) }
    expect rescue_in(won).0 == if is_imported { "imported" } else { "abandoned" }
    expect conflict_in(lost) == "rescue_over"
    expect staff.amounts().size == if is_imported { 2 } else { 0 }
  })
}

test "whatever fails, a rescue is imported whole and once, with the marks as they stood" {
  set_time_limit(5m)
  with_server(() => {
    staff = team("2")
    path = staff.reject(invoices(2), [amount_is("8.00"), correct])
    _ = staff.rescue(path)
    replies = simulate(() => tasks.map_index(2, i => {
      if i == 0 {
        staff.rescue(path, "/import")
      } else {
        check_row(staff.inspector, path, 2, no_original)
      }
    }))

    (state, _, errors) = rescue_in(staff.manager.get(path))
    if replies[0].end is :status(200) { expect state == "imported" }
    if replies[1].end is :status(200) { expect errors == 2 }
    rows: List<(Text, Text)> = [("inv-1", "8.00"), ("inv-2", "80.00")]
    imported = rows[..3 - errors]
    expect staff.amounts() == if state == "imported" { imported } else { imported[..0] }

    // A manager who got no reply imports again.
    expect staff.rescue(path, "/import").status() == 200 and staff.amounts() == imported
    expect conflict_in(send(staff.supplier, invoices(2)[1..]))
      == if errors == 2 {
        "known_error rows[0].reference"
      } else {
        "duplicate_reference rows[0].reference"
      }
  })
}
