// A batch's counts by typist, and when its supplier may see them.
import tasks
import server/scenarios { anonymous, kill, start }
import ./clients {
  check_row, correct, hire, invoices, no_original, sampled, send_instead, team, typed_by,
  typists_in, upload, varied_invoices, with_server, wrong,
}

with scenarios

const tom_and_una = List.filled<Text>(600, "Tom") + List.filled<Text>(400, "Una")

test "a batch's typists are counted from its upload to its verdict" {
  set_time_limit(2m)
  with_server(() => {
    staff = team("2")
    (acme, ivy, mia) = (staff.supplier, staff.inspector, staff.manager)
    (path, zenith) = (upload(acme, typed_by(tom_and_una)), hire(mia, "zenith", "supplier"))
    for _ in 0..2 {
      expect typists_in(acme, path) == ["Tom 600/0/0", "Una 400/0/0"]
      expect zenith.get("{path}/typists").status() == 404
      expect anonymous().get("{path}/typists").status() == 401
      expect acme.post("{path}/freeze", "").status() == 200
    }

    expect mia.get("/batches/nothing/typists").status() == 404
    expect staff.inspect(path, []) == "first_sample"
    first = sampled(ivy, path, "first")
    six = first.last_items(6)
    _ = staff.inspect(path, six.map(number => (number, wrong)))
    expect typists_in(ivy, path) == ["Una 400/6/6", "Tom 600/0/0"]
    _ = staff.inspect(path, [(six[0], correct)])
    expect typists_in(mia, path) == ["Una 400/6/5", "Tom 600/0/0"]
    expect staff.inspect(path, first[..219].map(number => (number, correct))) == "rejected"
    for _ in 0..2 {
      expect acme.get("{path}/typists").body
        == `{"typists":[{"typist":"Una","rows":400,"marked":90,"errors":5},`
          + `{"typist":"Tom","rows":600,"marked":135,"errors":0}]}`
      kill()
      start([])
    }
  })
}

test "a typist's counts cover both samples, and a row is one error" {
  set_time_limit(2m)
  with_server(() => {
    staff = team("2")
    path = upload(staff.supplier, typed_by(tom_and_una))
    _ = staff.inspect(path, [])
    first = sampled(staff.inspector, path, "first")
    twice_wrong = `{"result":"wrong","corrections":{"payee":"Bo","amount":"8.00"}}`
    _ = staff.inspect(path, [(first[0], twice_wrong), (first[1], no_original)])
    expect staff.inspect(path, first[2..].map(number => (number, correct))) == "second_sample"
    expect typists_in(staff.manager, path) == ["Tom 600/135/2", "Una 400/90/0"]

    second = sampled(staff.inspector, path, "second")
    _ = staff.inspect(path, [(second[224], wrong)])
    expect staff.inspect(path, second[..224].map(number => (number, correct))) == "accepted"
    expect typists_in(staff.supplier, path) == ["Tom 600/270/2", "Una 400/180/1"]
  })
}

test "an open batch's typists follow its rows" {
  with_server(() => {
    acme = team("2").supplier
    path = upload(acme, typed_by(["Li", "Éva", "tom", "éva", "TOM"]))
    expect typists_in(acme, path) == ["Li 1/0/0", "Éva 2/0/0", "tom 2/0/0"]
    expect send_instead(acme, path, typed_by(["TOM", "Li"])).status() == 200
    expect typists_in(acme, path) == ["TOM 1/0/0", "Li 1/0/0"]
    expect acme.delete(path).status() == 204
    expect acme.get("{path}/typists").status() == 404
  })
}

test "every kind of i is one letter in a typist's name, and every kind of space is one space" {
  (names, counts) = each<(List<Text>, List<Text>)>(
    (["Işık", "IŞIK", "Yıldız", "YILDIZ", "Yildiz"], ["Işık 2", "Yıldız 3"]),
    (["İpek", "ipek", "IPEK", "I\u{307}pek"], ["İpek 4"]),
    (
      ["Anna Li", "Anna\u{a0}Li", "AnnaLi", "Éva", "Eva", "Weiß", "Weiss", "Γιώργος", "ΓΙΩΡΓΟΣ"],
      ["Anna Li 2", "AnnaLi 1", "Éva 1", "Eva 1", "Weiß 2", "Γιώργος 1", "ΓΙΩΡΓΟΣ 1"],
    ),
  )
  with_server(() => {
    acme = team("2").supplier
    path = upload(acme, typed_by(names))
    expect typists_in(acme, path) == counts.map(shown => "{shown}/0/0")
  })
}

test "once a batch has a rescue, its typists' counts are of the rescue's marks" {
  ending = each("/import", "/abandon")
  with_server(() => {
    staff = team("2")
    acme = staff.supplier
    path = staff.reject(typed_by(["Tom", "Una", "Una"]), [wrong, no_original, correct])
    expect typists_in(acme, path) == ["Tom 1/1/1", "Una 2/2/1"]
    expect staff.waive(staff.manager, "inv-2") == 204
    expect typists_in(acme, path) == ["Tom 1/1/1", "Una 2/2/1"]
    expect staff.rescue(path).status() == 200
    expect typists_in(acme, path) == ["Tom 1/1/1", "Una 2/1/0"]
    for (number, report) in [(2, wrong), (1, correct)] {
      expect check_row(staff.manager, path, number, report).status() == 200
    }

    expect typists_in(acme, path) == ["Una 2/2/1", "Tom 1/1/0"]
    expect staff.rescue(path, ending).status() == 200
    expect typists_in(acme, path) == ["Una 2/2/1", "Tom 1/1/0"]
  })
}

test "a rescue that carries no mark has none to count, whatever another has" {
  with_server(() => {
    staff = team("2")
    (bare, other) =
      (staff.reject(invoices(1), [wrong]), staff.reject(typed_by(["Una"], "other"), [no_original]))
    expect staff.waive(staff.manager, "inv-1") == 204
    for path in [bare, other] { expect staff.rescue(path).status() == 200 }
    expect typists_in(staff.supplier, bare) == ["Tom 1/0/0"]
    expect typists_in(staff.supplier, other) == ["Una 1/1/1"]
  })
}

test "typists that are read as a rescue starts are counted wholly before it or after" {
  with_server(() => {
    staff = team("2")
    path = staff.reject(typed_by(["Tom", "Una"]), [wrong, wrong])
    expect staff.waive(staff.manager, "inv-1") == 204
    before = staff.supplier.get("{path}/typists").body
    replies = simulate(only: [], () => tasks.map_index(2, i => {
      if i == 0 { staff.rescue(path) } else { staff.supplier.get("{path}/typists") }
    }))

    expect typists_in(staff.supplier, path) == ["Una 1/1/1", "Tom 1/0/0"]
    expect [before, staff.supplier.get("{path}/typists").body].has(replies[1].body)
  })
}

test "a supplier waits for the verdict to see counts that would point to the sampled rows" {
  (errors, verdict) = each((0, "accepted"), (3, "rejected"))
  with_server(() => {
    staff = team()
    names = List.filled_by(18, at => "t{at}")
    path = upload(staff.supplier, typed_by(names))
    zenith = hire(staff.manager, "zenith", "supplier")
    expect staff.inspect(path, []) == "first_sample"
    expect typists_in(staff.supplier, path) == names.map(name => "{name} 1/0/0")

    for round in ["first", "second"] {
      for at, number in sampled(staff.inspector, path, round) {
        is_wrong = at < if round == "first" { 2 } else { errors }
        if staff.inspect(path, [(number, if is_wrong { wrong } else { correct })]) == verdict {
          break
        }

        expect staff.supplier.get("{path}/typists").status() == 403
        expect zenith.get("{path}/typists").status() == 404
      }
    }

    expect typists_in(staff.supplier, path).count(shown => shown.ends_with("1/1/1")) == 2 + errors
  })
}

test "a supplier sees counts during the marking if they say nothing of the sample" {
  with_server(() => {
    staff = team()
    alone = upload(staff.supplier, typed_by(List.filled<Text>(20, "Tom") + ["TOM"], "alone"))
    _ = staff.inspect(alone, [])
    expect staff.mark_sample(alone, "first", 2) == "second_sample"
    expect typists_in(staff.supplier, alone) == ["Tom 21/9/2"]

    // A sample has 9 rows, so only the first of these is inspected in full.
    whole = staff.begin(varied_invoices(9, "whole"))
    larger = staff.begin(varied_invoices(10, "larger"))
    expect staff.inspect(whole, [(2, wrong)]) == "first_sample"
    expect typists_in(staff.supplier, whole)
      == ["typist 1 3/1/1", "typist 0 3/0/0", "typist 2 3/0/0"]
    _ = staff.inspect(larger, [(sampled(staff.inspector, larger, "first")[0], wrong)])
    expect staff.supplier.get("{larger}/typists").status() == 403
  })
}
