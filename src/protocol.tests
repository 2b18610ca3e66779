const time = Moment.epoch()

test "each request takes the oldest form that can say it" {
  by_numbers = Period { since: :number(0), at: :number(3) }
  by_time = Period { since: :number(0), at: :time(time) }
  forms: List<(Intent, Action)> = [
    (:fetch(none), :fetch),
    (:fetch(:number(3)), :fetch_at(3)),
    (:fetch(:time(time)), :fetch_at_time(time)),
    (:changes(Period {}), :changes),
    (:changes(by_numbers), :changes_in(Span { since: 0, at: 3 })),
    (:changes(by_time), :changes_during(by_time)),
  ]

  for (intent, action) in forms {
    expect intent.action() == action and action.intent() == intent
  }
}

test "a newer form that says no more than an older one means the same" {
  newer: Action = each(:changes_in(Span {}), :changes_during(Period {}))
  expect newer.intent() == Action.changes.intent()
}

test "numbers that are out of order make no span" {
  expect Period { since: :number(4), at: :number(3) }.as_span() is none
}
