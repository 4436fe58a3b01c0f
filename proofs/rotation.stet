part of rotation

// The rounds that a lap has drawn so far stay at the front, in the order that they were drawn.
proof fn keeps_drawn_rounds(rotation: Rotation, start: Int, drawn: Int) {
  require start >= 0, rotation.after(start).place == 0, 0 <= drawn <= rotation.round_count()
  decreases drawn

  spec later = rotation.after(start + drawn)

  claim later.place == if drawn == rotation.round_count() { 0 } else { drawn }
  claim every turn in start..start + drawn {
    rotation.round_after(turn) == later.rounds[turn - start]
  }

  if drawn > 0 { keeps_drawn_rounds(rotation, start, drawn - 1) }
}

proof fn starts_each_lap(rotation: Rotation, lap: Int) {
  require rotation.starts_lap(), lap >= 0
  decreases lap

  claim rotation.after(lap * rotation.round_count()).place == 0

  if lap > 0 {
    starts_each_lap(rotation, lap - 1)
    keeps_drawn_rounds(rotation, (lap - 1) * rotation.round_count(), rotation.round_count())
  }
}

// The one turn that a round has in a lap.
pub spec fn Rotation.turn_of(self, round: Int, lap: Int) -> Int {
  lap * @round_count()
    + (@after((lap + 1) * @round_count()).rounds.find_where(each => each == round) else 0)
}

pub proof fn has_one_turn(rotation: Rotation, round: Int, lap: Int) {
  require rotation.starts_lap(), 0 <= round < rotation.round_count(), lap >= 0

  spec start = lap * rotation.round_count()
  spec end = (lap + 1) * rotation.round_count()

  claim start <= rotation.turn_of(round, lap) < end
  claim every turn in start..end {
    (rotation.round_after(turn) == round) == (turn == rotation.turn_of(round, lap))
  }

  starts_each_lap(rotation, lap)
  keeps_drawn_rounds(rotation, start, rotation.round_count())
  pigeonhole_in_range(rotation.after(end).rounds, each => each, 0, rotation.round_count())
}
