test "each frame gives back the stance that was added" (steps: List<(Bool, [i8; 4], i16)>) {
  var stances = Stances.new()
  var added = List<Stance?>()
  var stance = Stance { halves: [1 << 32, -5, 0, 9] }
  for (is_added, moves, jump) in steps {
    for i in 0..4 {
      stance.halves[i] += moves[i] / 2 + if jump % 7 == i { jump } else { 0 }
    }

    if is_added { stances.add(added.size, stance) }
    added.push(if is_added { stance } else { none })
  }

  expect List.filled_by(added.size + 1, frame => stances.at(frame)) == added + [none]
}
