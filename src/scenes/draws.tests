// Drawing a sample, which happens once.
import tasks
import server/scenarios { kill, start }
import ./clients {
  deliver, hire, log_in, sampled, set_tolerance, team, upload, varied_invoices, with_server,
}

with scenarios

test "a sample is drawn by an inspector, from a frozen batch, once there's a tolerance" {
  with_server(() => {
    mia = log_in("mia")
    _ = mia.put("/settings/columns", `{"columns":["payee","amount"]}`)
    (acme, ivy) = (hire(mia, "acme", "supplier"), hire(mia, "ivy", "inspector"))
    march = upload(acme, varied_invoices(60, "march"))
    expect ivy.post("{march}/sample", "").text_at("error") == "not_frozen"
    _ = acme.post("{march}/freeze", "")
    expect ivy.get("{march}/sample").text_at("error") == "not_drawn"
    expect ivy.post("{march}/sample", "").text_at("error") == "no_tolerance"
    _ = set_tolerance(mia, "50")
    expect acme.post("{march}/sample", "").status() == 403
    expect ivy.post("{march}/sample", "").json_at("inspection.plan")
      == `{"tolerance_percent":50.00,"strictness":"normal","first_size":9,"second_size":9,`
        + `"first_limit":1,"total_limit":4}`

    first = sampled(ivy, march, "first")
    for typist in 0..3 { expect first.count(number => number % 3 == typist) == 3 }
    expect sampled(ivy, march, "second") == []
    expect acme.get("{march}/sample").status() == 403
  })
}

test "asking again never redraws, even after a restart and a new tolerance" {
  with_server(() => {
    staff = team()
    march = staff.begin(varied_invoices(60, "march"))
    (shown, sample) = (staff.inspector.get(march).body, staff.inspector.get("{march}/sample").body)
    _ = set_tolerance(staff.manager, "10")
    kill()
    start([])
    expect staff.supplier.post("{march}/freeze", "").body == shown
    expect staff.manager.post("{march}/sample", "").body == shown
    expect staff.inspector.get("{march}/sample").body == sample
  })
}

test "one verdict doesn't tell a supplier which rows will be sampled next" {
  with_server(() => {
    staff = team()
    var seen = List<List<Int>>()
    for attempt in 0..6 {
      // The same rows are sent each time, to a server that has sometimes only just started.
      if attempt % 2 == 0 {
        kill()
        start([])
      }

      march = staff.begin(varied_invoices(60, "march"))
      expect staff.mark_sample(march, "first", 5) == "rejected"
      sample = sampled(staff.supplier, march, "first")
      expect not seen.has(sample)
      seen.push(sample)
      for number in sample[..5] { expect staff.waive(staff.manager, "march-{number}") == 204 }
    }
  })
}

test "inspectors who ask at once get the same sample" {
  with_server(() => {
    staff = team()
    march = deliver(staff.supplier, varied_invoices(60, "march"))
    samples = simulate(only: [], () => tasks.map([staff.inspector, staff.manager], client => {
      expect client.post("{march}/sample", "").status() == 200
      sampled(client, march, "first")
    }))

    expect samples[0].size == 9 and samples[0] == samples[1]
  })
}

// `simulate` runs these many times, each with a different fault: a crash, a power loss, a full disk
// or a failed sync, at each write and sync in turn.
test "whatever fails, a sample that was shown is never redrawn" {
  set_time_limit(5m)
  with_server(() => {
    staff = team()
    march = deliver(staff.supplier, varied_invoices(60, "march"))
    shown = simulate(() => tasks.map_index(2, _ => {
      _ = staff.inspector.post("{march}/sample", "")
      staff.inspector.get("{march}/sample")
    }))

    expect staff.inspector.post("{march}/sample", "").status() == 200
    for reply in shown {
      if reply.end is :status(200) {
        expect reply.body == staff.inspector.get("{march}/sample").body
      }
    }
  })
}
