// Compares the server with a plain model of rescues that share a reference.
import server/scenarios { kill, start }
import ./clients {
  amount_is, check_row, conflict_in, correct, invoice, no_original, path_of, send, team,
  with_server,
}

with scenarios

type Amount = low | middle | high

// Each rejected batch has the reference "inv", and a row of its own that's wrong. A
// mark is the right amount for "inv", or none if it has no original.
data Modeled {
  path: Text,
  typed: Amount,
  sampled: Amount?,
  state: Text = "",
  mark: Amount?? = none,
  is_made: Bool = false,
}

// `known` has the known errors, with the batch whose sample left each, or none if a rescue did.
data Model {
  batches: List<Modeled> = [],
  known: List<(Int?, Amount?)> = [],
  is_taken: Bool = false,
  imported: List<Text> = [],
}

type Pick = Int where 0 <= it <= 1  // How far back a step's batch is from the latest.

type Move =
  | reject(Amount, Amount?)
  | start(Pick)
  | mark(Pick, Amount?)
  | end(Pick, imports: Bool)
  | waive

type Moves = List<Move> where it.size <= 24

fn Model.refusal(self, amount: Amount) -> Str {
  if @known.any(((_, right)) => right is none) { return "known_error rows[0].reference" }
  if @known.last() is some((_, right)) and right != some(amount) {
    return "known_error rows[0].values"
  }

  if @is_taken { "duplicate_reference rows[0].reference" } else { "" }
}

// Whether the error that a batch's sample found has been neither waived nor undone by a rescue.
fn Model.is_still_known(self, at: Int) -> Bool {
  since = @known.find_where(((by, _)) => by == some(at)) else return false
  @known[since..].all(((by, _)) => by is not none)
    or @refusal(@batches[at].typed).starts_with("known_error")
}

// Each of these three returns the refusal that the step gets, or "".
fn Model.start(edit self, at: Int) -> Text {
  rejected = @batches[at]
  if rejected.state != "" {
    return if rejected.state == "checking" { "" } else { "rescue_over" }
  }

  carries = rejected.sampled == some(rejected.typed) or @is_still_known(at)
  amount = if carries { rejected.sampled } else { some(rejected.typed) }
  if amount is some(value) and @refusal(value) != "" { return @refusal(value) }
  if @is_taken { return "duplicate_reference rows[0].reference" }
  @is_taken = true
  @batches[at] = Modeled {
    ..rejected,
    state: "checking",
    mark: if carries { some(amount) } else { none },
  }

  ""
}

fn Model.mark(edit self, at: Int, right: Amount?) -> Text {
  rejected = @batches[at]
  if rejected.state == "" { return "no_rescue" }
  if rejected.mark == some(right) { return "" }
  if rejected.state != "checking" { return "rescue_over" }
  @batches[at] = Modeled { ..rejected, mark: some(right), is_made: true }
  ""
}

fn Model.end(edit self, at: Int, state: Str) -> Text {
  rejected = @batches[at]
  if rejected.state == "" { return "no_rescue" }
  if rejected.state != "checking" {
    return if rejected.state == state { "" } else { "rescue_over" }
  }

  if state == "imported" and rejected.mark is none { return "unmarked" }
  @batches[at].state = state
  @is_taken = false
  right = rejected.mark else return ""
  if state == "imported" and right is some(amount) {
    @is_taken = true
    @imported.push(amount.name)
  } else if rejected.is_made {
    if right is not none { @known.retain(((_, found)) => found is not none) }
    if right != some(rejected.typed) or not @known.is_empty() { @known.push((none, right)) }
  }

  ""
}

fn report_for(typed: Amount, right: Amount?) -> Text {
  amount = right else return no_original
  if amount == typed { correct } else { amount_is(amount.name) }
}

// Rejects a first batch, and then makes the moves, in a scene. Each has to get the model's answer.
fn compare(typed: Amount, found: Amount?, moves: Moves) {
  staff = team("2")
  var model = Model {}
  for number, move in [Move.reject(typed, found)] + moves {
    at = if move is :start(back) | :mark(back, _) | :end(back, _) {
      max(model.batches.size - 1 - back, 0)
    } else {
      model.batches.size
    }

    match move {
      :reject(amount, right) => {
        reply = send(staff.supplier, [
          invoice("inv", "Ann", amount.name),
          invoice("own-{number}", "", ""),
        ])
        expect conflict_in(reply) == model.refusal(amount)
        if reply.status() != 201 { continue }
        path = path_of(reply)
        expect staff.inspect(path, [(1, report_for(amount, right)), (2, no_original)]) == "rejected"
        model.batches.push(Modeled { path, typed: amount, sampled: right })
        if right != some(amount) { model.known.push((at, right)) }
      }
      :start(_) => expect conflict_in(staff.rescue(model.batches[at].path)) == model.start(at)
      :mark(_, right) => {
        report = report_for(model.batches[at].typed, right)
        reply = check_row(staff.inspector, model.batches[at].path, 1, report)
        expect conflict_in(reply) == model.mark(at, right)
      }
      :end(_, imports) => {
        reply = staff.rescue(model.batches[at].path, if imports { "/import" } else { "/abandon" })
        expect conflict_in(reply) == model.end(at, if imports { "imported" } else { "abandoned" })
      }
      :waive => {
        expect staff.waive(staff.manager, "inv") == if model.known.is_empty() { 404 } else { 204 }
        model.known.clear()
      }
    }
  }

  kill()
  start([])
  expect staff.amounts().map(((_, amount)) => amount) == model.imported
  for amount in Amount.all {
    reply = send(staff.supplier, [invoice("inv", "Ann", amount.name)])
    expect conflict_in(reply) == model.refusal(amount)
    if reply.status() == 201 { expect staff.supplier.delete(path_of(reply)).status() == 204 }
  }
}

test "rescues agree with a plain model" (typed: Amount, found: Amount?, moves: Moves) {
  set_time_limit(5m)
  with_server(() => compare(typed, found, moves))
}
