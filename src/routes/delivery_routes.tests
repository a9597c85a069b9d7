import tasks

test "a delivery waits up to a minute for its turn" {
  (held_for, second_status) = each((59s, 204), (61s, 503))
  statuses = tasks.map_index(2, at => {
    _ = tasks.sleep(1ms * at)
    reply = in_turn(() => {
      _ = tasks.sleep(held_for)
      http.empty(204)
    }) catch refusal {
      return Int(refusal.status)
    }

    Int(reply.status)
  })

  expect statuses == [204, second_status]
}
