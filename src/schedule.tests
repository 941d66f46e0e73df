type Second = Int where 0 <= it <= 3

test "items come out once they're due, by time and then in the order added" (times: List<Second>) {
  var schedule = Schedule<Int>()
  for item, time in times { schedule.add(Moment.from_seconds(time), item) }

  for second in 0..=3 {
    now = Moment.from_seconds(second)
    expect schedule.take_due(now - 1us) is none
    for item, time in times {
      if time == second {
        expect schedule.next_time() == now and schedule.take_due(now) == item
      }
    }
  }

  expect schedule.next_time() is none
}

test "the items that a revision keeps have their times and their order" (times: List<Second>) {
  var schedule = Schedule<Int>()
  for item, time in times { schedule.add(Moment.from_seconds(time), item) }
  schedule.revise(item => if item % 3 == 2 { none } else { item + 1 })

  for second in 0..=3 {
    now = Moment.from_seconds(second)
    for item, time in times {
      if time == second and item % 3 != 2 {
        expect schedule.next_time() == now and schedule.take_due(now) == item + 1
      }
    }
  }

  expect schedule.next_time() is none
}
