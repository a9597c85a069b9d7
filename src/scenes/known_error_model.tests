// Compares the server with a plain model of one reference's known errors.
import json
import server/scenarios { kill, start }
import ./clients {
  conflict_in, correct, invoice, invoices, no_original, send, send_instead, team, upload,
  with_server, wrong,
}

with scenarios

// With so few words, corrections often repeat, undo or add to each other.
type Word = ash | elm | oak
data Guess { payee: Word, amount: Word }

// A row that's taken in is then corrected to `found`, or has no original if that's none. A rescue
// marks the latest such row in the same way, and is abandoned.
type Step =
  | upload(Guess, found: Guess?)
  | replace(Guess, found: Guess?)
  | rescue(found: Guess?)
  | waive
  | crash

type Steps = List<Step> where it.size <= 16
data Known { is_missing: Bool = false, payee: Word? = none, amount: Word? = none }

// Returns the conflict that a row gets, or "" if it's taken in.
fn Known.refuses(self, sent: Guess) -> Str {
  if @is_missing { return "known_error rows[1].reference" }
  is_right = (@payee else sent.payee) == sent.payee and (@amount else sent.amount) == sent.amount
  if is_right { "" } else { "known_error rows[1].values" }
}

fn Known.learn(edit self, sent: Guess, found: Guess?) {
  @is_missing = found is none
  right = found else return
  if right.payee != sent.payee { @payee = right.payee }
  if right.amount != sent.amount { @amount = right.amount }
}

fn Known.overrule(edit self, right: Guess) {
  if @payee is not none { @payee = right.payee }
  if @amount is not none { @amount = right.amount }
}

fn report_of(sent: Guess, found: Guess?) -> Text {
  right = found else return no_original
  if right == sent { return correct }
  values = json.object().put("payee", right.payee.name).put("amount", right.amount.name)
  json.object().put("result", "wrong").object("corrections", values).finish()
}

test "known errors agree with a plain model" (steps: Steps) {
  set_time_limit(5m)
  with_server(() => {
    staff = team("2")
    var known = Known {}, open = upload(staff.supplier, invoices(1, "first"))
    var rescuable: (Text, Guess)? = none
    for at, step in steps {
      match step {
        :upload(sent, found) | :replace(sent, found) => {
          rows = [invoice("new-{at}", "", ""), invoice("inv", sent.payee.name, sent.amount.name)]
          reply = if step is :upload(_, _) {
            send(staff.supplier, rows)
          } else {
            send_instead(staff.supplier, open, rows)
          }

          if known.refuses(sent) != "" {
            expect conflict_in(reply) == known.refuses(sent)
            continue
          }

          // The other row is always wrong, so the batch is rejected even if this one is correct.
          path = "/batches/{reply.text_at("id")}"
          expect staff.inspect(path, [(2, report_of(sent, found)), (1, wrong)]) == "rejected"
          known.learn(sent, found)
          if path == open { open = upload(staff.supplier, invoices(1, "open{at}")) }
          rescuable = (path, sent)
        }
        :rescue(found) => {
          (path, sent) = rescuable.take() else continue

          // The first mark replaces any that was carried, so the second is always a new one.
          staff.abandon_with(path, [(2, wrong), (2, report_of(sent, found))])
          if found is some(right) { known.overrule(right) }
          known.learn(sent, found)
        }
        :waive => {
          expect staff.waive(staff.manager, "inv") == if known == Known {} { 404 } else { 204 }
          known = Known {}
        }
        :crash => {
          kill()
          start([])
        }
      }
    }
  })
}
