test "a counter counts only its own event, and wraps" {
  var processor = Processor()
  processor.select([:instructions, none, :loads, none])
  processor.set_alarm(100_000)
  work = Work(50_000, [(:instructions, 65_539), (:loads, 70), (:stores, 9)])
  expect processor.execute(work, 0) == 50_000
  expect List.filled_by(4, counter => processor.read(counter)) == [3, 0, 70, 0]
  expect processor.now() == 50_000 and not processor.is_alarm_due()
}

test "the alarm interrupts work, which can go on from there" {
  var processor = Processor()
  processor.select([:instructions, none, none, none])
  work = Work(100, [(:instructions, 250)])
  processor.set_alarm(31)
  expect processor.execute(work, 0) == 31
  expect processor.is_alarm_due() and processor.read(0) == 77

  processor.set_alarm(1000)
  expect processor.execute(work, 31) == 100
  expect processor.read(0) == 250 and processor.now() == 100
}
