test "finishers are placed by time and the rest by distance, and equal results share a place" {
  everybody: List<Outcome> = [:short(9), :finished(4000), :short(0), :finished(3999), :short(0)]
  expect everybody.map(outcome => outcome.place(everybody)) == [5, 2, 3, 1, 3]
}

test "a finisher loses a point for each full 3 seconds behind the fastest, down to 500" {
  (behind, expected) =
    each((0, 1000), (2, 1000), (3, 999), (144, 952), (1499, 501), (1500, 500), (90_000, 500))
  own = Outcome.finished(4348 + behind)
  expect own.points([:short(0), own, :finished(4348), :finished(99_000)]) == expected
}

test "a pilot who doesn't finish scores by the distance left, even if nobody does better" {
  (km, expected) = each((0, 400), (28, 260), (79, 5), (80, 0), (82, 0))
  own = Outcome.short(km)
  expect own.points([own]) == expected and own.points([:finished(3600), own]) == expected
}
