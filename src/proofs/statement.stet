// Why taking minutes in turn gives the shares that statement.stet claims.
part of statement

proof fn turns_add_up(start: Int, middle: Int, end: Int, causes: [Device], device: Device) {
  require start <= middle <= end
  claim turns_between(start, end, causes, device)
    == turns_between(start, middle, causes, device) + turns_between(middle, end, causes, device)
  decreases end - middle

  if middle < end { turns_add_up(start, middle, end - 1, causes, device) }
}

// The stretches that have the same causes are shared as if they were one.
proof fn one_round(stretches: [Stretch], causes: [Device], device: Device) {
  spec joint = stretches.filter(stretch => stretch.causes == causes)
  claim minutes_caused_by(joint, causes) == minutes_caused_by(stretches, causes)
  claim share_of(joint, device)
    == turns_between(0, minutes_caused_by(stretches, causes), causes, device)

  decreases stretches.size

  if stretches.last() is some(last) {
    earlier = stretches[..stretches.size - 1]
    one_round(earlier, causes, device)
    turns_add_up(
      0,
      minutes_caused_by(earlier, causes),
      minutes_caused_by(stretches, causes),
      causes,
      device,
    )
  }
}

proof fn rounds_are_apart(stretches: [Stretch], causes: [Device], device: Device) {
  spec joint = stretches.filter(stretch => stretch.causes == causes)
  spec others = stretches.filter(stretch => stretch.causes != causes)
  claim share_of(stretches, device) == share_of(joint, device) + share_of(others, device)

  decreases stretches.size

  if stretches.last() is some(last) {
    earlier = stretches[..stretches.size - 1]
    rounds_are_apart(earlier, causes, device)
    if last.causes == causes {
      prove minutes_caused_by(earlier.filter(stretch => stretch.causes == causes), causes)
        == minutes_caused_by(earlier, causes)
    } else {
      prove minutes_caused_by(earlier.filter(stretch => stretch.causes != causes), last.causes)
        == minutes_caused_by(earlier, last.causes)
    }
  }
}

// Of two devices, the one whose turn came first is a minute ahead until the other's comes.
proof fn turns_go_round(start: Int, end: Int, causes: [Device], i: Int, j: Int) {
  require is_ascending(causes), 0 <= i < causes.size, 0 <= j < causes.size, start <= end
  claim turns_between(start, end, causes, causes[i]) - turns_between(start, end, causes, causes[j])
    == lead(end, causes.size, i, j) - lead(start, causes.size, i, j)
  decreases end - start

  if start < end { turns_go_round(start, end - 1, causes, i, j) }
}

// How far the device at `i` is ahead of the one at `j`, in the round that `minute` is in.
spec fn lead(minute: Int, count: Int, i: Int, j: Int) -> Int {
  require count > 0

  turn = minute.floor_mod(count)
  (if i < turn { 1 } else { 0 }) - (if j < turn { 1 } else { 0 })
}
