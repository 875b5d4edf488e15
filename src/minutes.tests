fn elapsed_size(month: Str, now: Str) -> Int? {
  whole = of_month(YearMonth.parse(month) else panic("a month"))
  whole.elapsed(time.parse(now) else panic("a time")).map(span => span.size())
}

test elapsed_size {
  "2027-02", "2027-03-01T09:00:00Z" => 40_320
  "2024-02", "2027-03-01T09:00:00Z" => 41_760
  "2026-12", "2027-03-01T09:00:00Z" => 44_640
  "2027-03", "2027-03-01T09:00:59Z" => 540
  "2027-03", "2027-03-01T00:00:59Z" => none
  "9999-12", "2027-03-01T09:00:00Z" => none
}

expect first_from(Moment.from_seconds(60)) == 1 and first_from(Moment.from_ms(60_001)) == 2

// The claims would allow needless cuts, which only cost time.
test "a span is cut only where another begins or ends inside it" {
  others = [(0, 10), (12, 15), (12, 30), (40, 50)].map(((start, end)) => Span { start, end })
  pieces = Span { start: 10, end: 20 }.cut_by(others)
  expect pieces.map(piece => (piece.start, piece.end)) == [(10, 12), (12, 15), (15, 20)]
}
