// Who may do what. Handlers don't test the caller's role or identity themselves.
import error
import server/http { SignedIn }
import server/verbs
import ./role

// main makes the managers the server's staff.
pub type Manager = http.Staff<Text>

// Higher ranks aren't admitted as suppliers, so nobody inspects their own work.
pub check Supplier { pub caller: SignedIn<Text> }

pub Supplier is verbs.Caller<Text> {
  checks = ["supplier"]
  fn admit(take by: SignedIn<Text>, _given: (), edit _db: verbs.NoDatabase) -> Supplier {
    if role.of_rank(by.role) is not :supplier {
      fail error.forbidden("only a supplier may do that")
    }

    Supplier { caller: by }
  }
}
