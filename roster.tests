fn Roster.add_one(edit self) -> Task { @add([Round([none; 4])], Rotation(1, 0, @tasks_added)) }

test "an ended task is refused even if the next one in its slot has the same stamp" {
  var roster = Roster()
  ended = roster.add_one()
  roster.end(ended, [Round([none; 4])])
  next = roster.add_one()
  expect next.slot == ended.slot and not roster.has(Task { ..ended, stamp: next.stamp })
}
