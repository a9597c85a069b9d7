// Data that an earlier version of the server saved.
import server/scenarios
import ../main
import ./clients {
  Team, amount_is, check_row, correct, hire, log_in, objection_to, rescue_in, sampled, typists_in,
}

with scenarios

// The server saved this folder at 5361097, with a tolerance of 2. The zeros at the end of state.1
// are cut off. Its one supplier, Acme, has three batches:
// - one that's open, whose one row has a reference that ends in U+200B
// - one whose sample is drawn, typed by Işık, IŞIK, İpek and ipek, where row 2 has no original
// - one whose inv-1 was corrected from 80.00 to 8.00, and then marked correct in a rescue
const old_data: [(Str, [u8])] = embed "old_data/"

// `scene` is given the path of the batch that has this status.
fn with_old_batch(status: Str, scene: fn(Team, Str)) {
  settings: List<Str> = ["MANAGER_NAME=max", "MANAGER_PASSWORD=max password"]
  scenarios.run(main.main, settings: settings, files: old_data, () => {
    // A scene can't sign in with a password that the built server saved, so a new manager sets it.
    manager = log_in("max")
    id = manager.get("/batches").text_at("items.0.supplier")
    expect manager.put("/accounts/{id}/password", `{"password":"acme password"}`).status() == 204
    staff = Team { manager, inspector: hire(manager, "ian", "inspector"), supplier: log_in("acme") }

    scene(staff, "/batches/{staff.supplier.get("/batches?status={status}").text_at("items.0.id")}")
  })
}

test "a stored reference with an invisible character is inspected, waived and rescued as it is" {
  with_old_batch("open", (staff, path) => {
    reference = "inv-5\u{200b}"
    expect staff.inspect(path, [(1, amount_is("8.00"))]) == "rejected"
    expect staff.waive(staff.manager, reference) == 204
    expect rescue_in(staff.rescue(path)) == ("checking", 0, 0)
    expect check_row(staff.inspector, path, 1, correct).status() == 200
    expect rescue_in(staff.rescue(path, "/import")) == ("imported", 1, 0)
    imported = staff.manager.get("/table")
    expect imported.text_at("items.0.reference") == reference
    expect imported.text_at("items.0.values.amount") == "80.00"
  })
}

test "a stored rescue's mark overrules a stored known error" {
  with_old_batch("rejected", (staff, path) => {
    expect staff.rescue(path, "/abandon").status() == 200
    expect objection_to(staff.supplier, "inv-1", "Ann", "8.00") == "known_error rows[0].values"
    expect objection_to(staff.supplier, "inv-1", "Ann", "80.00") == ""
  })
}

test "a stored batch's Turkish typists are matched too" {
  with_old_batch("first_sample", (staff, path) => {
    expect typists_in(staff.manager, path) == ["Işık 2/1/1", "İpek 2/0/0"]
    expect sampled(staff.manager, path, "first") == [1, 2, 3, 4]
  })
}
