// Marking a sample's rows.
import tasks
import server/scenarios
import ./clients {
  correct, hire, sampled, set_tolerance, team, varied_invoices, with_server, wrong,
}

with scenarios

test "a doubtful first sample calls for a second, of other rows" {
  (errors, verdict) = each((2, "accepted"), (3, "rejected"))
  with_server(() => {
    staff = team()
    march = staff.begin(varied_invoices(60, "march"))

    // The limits stay as they were, though no error would be allowed now.
    _ = set_tolerance(staff.manager, "0")
    expect staff.mark_sample(march, "first", 2) == "second_sample"
    (first, second) =
      (sampled(staff.inspector, march, "first"), sampled(staff.inspector, march, "second"))
    expect Set.of(first + second).size == 18
    expect staff.inspector.put("{march}/sample/{first[0]}", correct).text_at("error")
      == "not_markable"
    expect staff.mark_sample(march, "second", errors) == verdict

    // Now the supplier may see what was found.
    expect staff.supplier.get(march).int_at("inspection.second_sample.errors") == errors
    expect staff.supplier.get("{march}/sample").contains(`"corrections":{"amount":"fixed"}`)
  })
}

test "only the sampled rows are marked, and not by the supplier" {
  with_server(() => {
    staff = team()
    march = staff.begin(varied_invoices(18, "march"))
    first = sampled(staff.inspector, march, "first")
    for number in 1..=18 {
      expect staff.supplier.put("{march}/sample/{number}", correct).status() == 403
      if first.has(number) { continue }
      expect staff.inspector.put("{march}/sample/{number}", correct).text_at("error")
        == "not_markable"
    }

    expect staff.inspector.put("{march}/sample/19", correct).status() == 404
  })
}

test "a mark is changed by its inspector or a manager, until its sample is complete" {
  with_server(() => {
    staff = team()
    march = staff.begin(varied_invoices(2, "march"))
    ian = hire(staff.manager, "ian", "inspector")
    errors = "inspection.first_sample.errors"
    expect staff.inspector.put("{march}/sample/1", correct).int_at(errors) == 0
    expect staff.inspector.put("{march}/sample/1", wrong).int_at(errors) == 1
    expect ian.put("{march}/sample/1", correct).text_at("error") == "already_marked"
    expect staff.manager.put("{march}/sample/1", correct).int_at(errors) == 0
    for _ in 0..2 {
      expect ian.put("{march}/sample/2", correct).text_at("status") == "accepted"
    }

    expect ian.put("{march}/sample/2", wrong).text_at("error") == "not_markable"
  })
}

test "of two inspectors who mark one row at once, the first is kept" {
  with_server(() => {
    staff = team()
    march = staff.begin(varied_invoices(2, "march"))
    ian = hire(staff.manager, "ian", "inspector")
    statuses = simulate(
      only: [],
      () => tasks.map([(staff.inspector, wrong), (ian, correct)], ((client, report)) => {
        client.put("{march}/sample/1", report).status()
      }),
    )

    errors = ian.get(march).int_at("inspection.first_sample.errors")
    expect (statuses[0], statuses[1], errors) is (200, 409, 1) | (409, 200, 0)
  })
}
