// How much a supplier may have waiting for a verdict.
import tasks
import server/scenarios
import ../row { SentRow }
import ./clients {
  conflict_in, hire, invoice, invoices, no_original, send, send_instead, team, upload,
  varied_invoices, with_server,
}

with scenarios

// Each of these counts as 8,000 bytes, if `prefix` has 4.
fn long_invoices(row_count: Int, prefix: Str) -> List<SentRow> {
  (payee, amount) = ("p".repeat(4_000), "e".repeat(3_990))
  List.filled_by(row_count, at => invoice("{prefix}{at.zero_pad(4)}", payee, amount, typist: "Al"))
}

test "a supplier has at most 200,000 rows with no verdict" {
  set_time_limit(5m)
  with_server(() => {
    staff = team("2")
    (acme, zenith) = (staff.supplier, hire(staff.manager, "zenith", "supplier"))
    paths = List.filled_by(20, at => upload(acme, varied_invoices(10_000, "{at}")))
    one_more = invoices(1, "more")
    expect conflict_in(send(acme, one_more)) == "over_quota"
    expect send(zenith, one_more).status() == 201
    expect send_instead(acme, paths[0], varied_invoices(10_000, "other")).status() == 200

    expect acme.post("{paths[0]}/freeze", "").status() == 200
    expect conflict_in(send(acme, one_more)) == "over_quota"
    expect staff.inspector.post("{paths[0]}/sample", "").status() == 200
    expect conflict_in(send(acme, one_more)) == "over_quota"
    expect staff.mark_sample(paths[0], "first", 2) == "second_sample"
    expect conflict_in(send(acme, one_more)) == "over_quota"
    expect staff.mark_sample(paths[0], "second", 0) == "accepted"
    expect send(acme, varied_invoices(10_000, "more")).status() == 201
  })
}

test "a supplier has at most 50,000,000 bytes with no verdict" {
  set_time_limit(5m)
  with_server(() => {
    acme = team("2").supplier
    for at in 0..6 {
      expect send(acme, long_invoices(1_000, "big{at}")).status() == 201
    }

    var rows = long_invoices(250, "last")
    last = upload(acme, rows)
    kept = acme.get("{last}/rows?limit=1").body
    expect conflict_in(send(acme, long_invoices(1, "more"))) == "over_quota"
    expect conflict_in(send(acme, [invoice("r", "", "", typist: "t")])) == "over_quota"

    rows[0].values["amount"] = "é" + "e".repeat(3_989)
    expect conflict_in(send_instead(acme, last, rows)) == "over_quota"
    expect acme.get("{last}/rows?limit=1").body == kept
    expect acme.delete(last).status() == 204
    expect send(acme, long_invoices(1, "more")).status() == 201
  })
}

test "of several deliveries that arrive together, only those that fit the quota are saved" {
  set_time_limit(5m)
  with_server(() => {
    acme = team("2").supplier
    for at in 0..6 {
      expect send(acme, long_invoices(1_000, "big{at}")).status() == 201
    }

    expect send(acme, long_invoices(247, "last")).status() == 201
    open = upload(acme, long_invoices(1, "open"))

    // There's room for two more rows, and each of these adds one.
    replies = tasks.map_index(5, at => {
      if at == 1 {
        send_instead(acme, open, long_invoices(2, "swap"))
      } else {
        send(acme, long_invoices(1, "new{at}"))
      }
    })

    expect replies.count(reply => reply.status() is 200 | 201) == 2
    expect replies.count(reply => conflict_in(reply) == "over_quota") == 3
    listed = acme.get("/batches")
    sizes = List.filled_by(listed.int_at("items.size"), at => listed.int_at("items.{at}.rows"))
    expect sizes.sum() == 6_250
  })
}

test "a supplier has at most 200 batches that are open or frozen, which is checked last" {
  set_time_limit(2m)
  with_server(() => {
    staff = team("2")
    acme = staff.supplier
    (bad, new) = ([invoice("bad", "Ann", "80.00")], invoices(1, "new"))
    _ = staff.reject(bad, [no_original])
    paths = List.filled_by(200, at => upload(acme, invoices(1, "{at}")))
    refusal = send(acme, new)
    expect conflict_in(refusal) == "conflict"
    expect refusal.text_at("message") == "You have too many batches waiting for inspection."
    expect conflict_in(send(acme, bad)) == "known_error rows[0].reference"
    expect conflict_in(send(acme, invoices(1, "0"))) == "duplicate_reference rows[0].reference"
    expect send_instead(acme, paths[0], invoices(1, "other")).status() == 200

    expect acme.post("{paths[0]}/freeze", "").status() == 200
    expect send(acme, new).body == refusal.body
    expect staff.inspector.post("{paths[0]}/sample", "").status() == 200
    expect send(acme, new).status() == 201
  })
}
