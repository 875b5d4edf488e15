// Why taking minutes in turn gives the shares that statement.stet claims.
part of statement

proof fn turns_add_up(start: Int, middle: Int, end: Int, causes: [Device], device: Device) {
  require start <= middle <= end
  claim turns_between(start, end, causes, device)
    == turns_between(start, middle, causes, device) + turns_between(middle, end, causes, device)
  decreases end - middle

  if middle < end { turns_add_up(start, middle, end - 1, causes, device) }
}

// Of two devices, the one whose turn came first is a minute ahead until the other's comes.
proof fn turns_go_round(start: Int, end: Int, causes: [Device], i: Int, j: Int) {
  require is_ascending(causes), 0 <= i < causes.size, 0 <= j < causes.size, start <= end
  claim turns_between(start, end, causes, causes[i]) - turns_between(start, end, causes, causes[j])
    == lead(end, causes.size, i, j) - lead(start, causes.size, i, j)
  decreases end - start

  if start < end { turns_go_round(start, end - 1, causes, i, j) }
}

// How far the device at `i` is ahead of the one at `j`, in the round that `minute` is in.
spec fn lead(minute: Int, count: Int, i: Int, j: Int) -> Int {
  require count > 0

  turn = minute.floor_mod(count)
  (if i < turn { 1 } else { 0 }) - (if j < turn { 1 } else { 0 })
}
