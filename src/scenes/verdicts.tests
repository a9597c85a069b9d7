// What a verdict does to the main table and to its supplier's record.
import tasks
import server/scenarios
import ./clients {
  Team, conflict_in, correct, deliver, hire, invoices, no_original, sampled, send, set_tolerance,
  team, upload, varied_invoices, with_server, wrong,
}

with scenarios

test "an accepted batch joins the main table with the corrections from both samples" {
  with_server(() => {
    staff = team()
    march = staff.begin(varied_invoices(30, "march"))
    expect staff.mark_sample(march, "first", 2) == "second_sample"
    expect staff.manager.get("/table").int_at("items.size") == 0
    expect staff.mark_sample(march, "second", 1) == "accepted"

    fixed =
      sampled(staff.manager, march, "first")[..2] + sampled(staff.manager, march, "second")[..1]
    imported = staff.manager.get("/table")
    expect imported.int_at("items.size") == 30
    for number in 1..=30 {
      item = "items.{number - 1}"
      expect imported.text_at("{item}.reference") == "march-{number}"
      expect imported.text_at("{item}.values.payee") == "payee of march"
      expect imported.text_at("{item}.values.amount")
        == if fixed.has(number) { "fixed" } else { "{number}" }
    }

    expect staff.supplier.get("/table").status() == 403
    expect send(staff.supplier, invoices(1, "march")).text_at("error") == "duplicate_reference"
  })
}

test "a rejected batch stays out of the main table, and can be sent again once it's reworked" {
  with_server(() => {
    staff = team()
    march = staff.begin(varied_invoices(30, "march"))
    expect staff.mark_sample(march, "first", 2) == "second_sample"
    expect staff.mark_sample(march, "second", 3) == "rejected"
    expect staff.manager.get("/table").int_at("items.size") == 0

    // Each refusal names the first of the rows that are still wrong, from either sample.
    var rows = varied_invoices(30, "march")
    fixed =
      sampled(staff.supplier, march, "first")[..2] + sampled(staff.supplier, march, "second")[..3]
    for number in fixed.sorted() {
      expect conflict_in(send(staff.supplier, rows)) == "known_error rows[{number - 1}].values"
      rows[number - 1].values["amount"] = "fixed"
    }

    reworked = upload(staff.supplier, rows)
    expect staff.inspect(reworked, []) == "first_sample"
    expect staff.mark_sample(reworked, "first", 0) == "accepted"
    expect staff.manager.get("/table").int_at("items.size") == 30
  })
}

test "a row with no original counts as an error, and is left out" {
  with_server(() => {
    staff = team()
    march = staff.begin(varied_invoices(2, "march"))
    _ = staff.inspector.put("{march}/sample/1", `{"result":"no_original"}`)
    expect staff.inspector.put("{march}/sample/2", correct).int_at("inspection.first_sample.errors")
      == 1
    imported = staff.manager.get("/table")
    expect imported.int_at("items.size") == 1 and imported.int_at("items.0.row") == 2
    expect staff.waive(staff.manager, "march-1") == 204
    expect send(staff.supplier, invoices(1, "march")).status() == 201
  })
}

test "the main table is in the order of acceptance, so a reader can carry on from a position" {
  with_server(() => {
    staff = team()
    march = staff.begin(varied_invoices(2, "march"))
    april = staff.begin(varied_invoices(3, "april"))
    for path in [april, march] { expect staff.mark_sample(path, "first", 0) == "accepted" }
    later = staff.manager.get("/table?after=3")
    expect later.int_at("items.size") == 2 and later.text_at("items.0.reference") == "march-1"
  })
}

test "a supplier's record sets the strictness of the inspections that begin after it" {
  with_server(() => {
    staff = team()
    begun = staff.begin(varied_invoices(60, "begun"))
    waiting = deliver(staff.supplier, varied_invoices(60, "waiting"))
    for i in 0..2 {
      expect staff.mark_sample(staff.begin(invoices(1, "bad{i}")), "first", 1) == "rejected"
    }

    record = "/suppliers/{staff.supplier.get(begun).text_at("supplier")}"
    expect staff.supplier.get(record).text_at("strictness") == "tightened"
    expect staff.inspector.post("{waiting}/sample", "").int_at("inspection.plan.first_size") == 13
    expect staff.inspector.get(begun).int_at("inspection.plan.first_size") == 9

    // Another supplier isn't affected, and can't see it.
    others = Team { ..staff, supplier: hire(staff.manager, "zenith", "supplier") }
    march = others.begin(varied_invoices(60, "march"))
    expect staff.inspector.get(march).int_at("inspection.plan.first_size") == 9
    expect others.supplier.get(record).status() == 404

    for i in 0..10 {
      expect staff.mark_sample(staff.begin(varied_invoices(9, "good{i}")), "first", 0) == "accepted"
    }

    expect staff.inspector.get(record).text_at("strictness") == "reduced"
    trusted = staff.begin(varied_invoices(60, "trusted"))
    expect staff.inspector.get(trusted).int_at("inspection.plan.first_size") == 8
  })
}

test "a row with no original counts toward the size that puts an acceptance on the record" {
  with_server(() => {
    staff = team("50")
    marks =
      List.filled_by<(Int, Text)>(9, at => (at + 1, if at == 0 { no_original } else { correct }))
    expect staff.inspect(upload(staff.supplier, invoices(9)), marks) == "accepted"
    expect staff.amounts().size == 8
    expect staff.supplier.get(staff.record()).json_at("recent") == `["accepted"]`
  })
}

test "small batches are imported, but don't clean a bad record" {
  set_time_limit(2m)
  with_server(() => {
    staff = team("2")
    for i in 0..2 {
      expect staff.mark_sample(staff.begin(invoices(1, "bad{i}")), "first", 1) == "rejected"
    }

    for i, size in List.filled(10, 1) + [224] {
      expect staff.mark_sample(staff.begin(varied_invoices(size, "good{i}")), "first", 0)
        == "accepted"
    }

    expect staff.manager.get("/table?limit=1000").int_at("items.size") == 234
    record = staff.supplier.get(staff.record())
    expect record.json_at("recent") == `["rejected","rejected"]`
    expect record.text_at("strictness") == "tightened"

    expect staff.mark_sample(staff.begin(varied_invoices(225, "large")), "first", 0) == "accepted"
    expect staff.supplier.get(staff.record()).json_at("recent")
      == `["accepted","rejected","rejected"]`
  })
}

test "the tolerance in a batch's plan says how many rows its acceptance needs to go on the record" {
  set_time_limit(5m)
  (tolerance, least) = each(("0.25", 1_000), ("0", 1_000), ("50", 9))
  with_server(() => {
    staff = team(tolerance)
    small = staff.begin(varied_invoices(least - 1, "small"))
    large = staff.begin(varied_invoices(least, "large"))
    expect staff.mark_sample(small, "first", 0) == "accepted"
    expect staff.supplier.get(staff.record()).json_at("recent") == "[]"
    _ = set_tolerance(staff.manager, "2")
    expect staff.mark_sample(large, "first", 0) == "accepted"
    expect staff.supplier.get(staff.record()).json_at("recent") == `["accepted"]`
  })
}

test "whatever fails, the verdict, the import and the record are saved together and once" {
  set_time_limit(5m)
  with_server(() => {
    staff = team()
    march = staff.begin(varied_invoices(9, "march"))  // The fewest rows that go on the record.
    for number in 3..=9 { _ = staff.inspector.put("{march}/sample/{number}", correct) }
    record = staff.record()
    mark_both = [("{march}/sample/1", wrong), ("{march}/sample/2", correct)]
    replies =
      simulate(() => tasks.map(mark_both, ((path, report)) => staff.inspector.put(path, report)))

    is_accepted = staff.manager.get(march).text_at("status") == "accepted"
    if replies.all(reply => reply.end is :status(200)) { expect is_accepted }
    expect staff.manager.get("/table").int_at("items.size") == if is_accepted { 9 } else { 0 }
    expect staff.manager.get(record).int_at("recent.size") == if is_accepted { 1 } else { 0 }

    // An inspector who got no reply sends the mark again.
    for (path, report) in mark_both { expect staff.inspector.put(path, report).status() == 200 }
    imported = staff.manager.get("/table")
    expect imported.int_at("items.size") == 9
      and imported.text_at("items.0.values.amount") == "fixed"
    expect staff.manager.get(record).json_at("recent") == `["accepted"]`
  })
}
