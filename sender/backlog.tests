type Few = u32 where 1 <= it <= 4

// A batch may have a cutoff, which is this minute or one of the next three.
type Action = push(Few, Few?) | remove(Few) | end_minute

test "a backlog acts as a list that's searched at each cutoff" (actions: List<Action>) {
  var backlog = Backlog.new(), list = List<Batch>(), now = u32(0)
  for campaign, action in actions {
    match action {
      :push(messages, span) => {
        batch = Batch { campaign, queued_at: now, messages, cutoff: span.map(n => now + n - 1) }
        backlog.push(batch)
        list.push(batch)
      }
      :remove(most) => {
        first = list.first() else continue
        backlog.remove_first(min(most, first.messages))
        if most < first.messages { list[0].messages -= most } else { list.remove(0) }
      }
      :end_minute => {
        stale = list.filter(batch => batch.cutoff == now).sum(batch => batch.messages)
        expect backlog.cut_off(now) == stale
        list.retain(batch => batch.cutoff != now)
        now += 1
      }
    }

    expect backlog.first() == list.first()
  }

  for batch in list {
    expect backlog.first() == batch
    backlog.remove_first(batch.messages)
  }

  expect backlog.first() is none
}
