import ./helpers { day_with, spot }

fn parsed(line: Str) -> Order { parse(line, day_with([(spot(3), 0), (spot(6), 0)]).chart) }

expect parsed("  ") == :carry_on
expect parsed(" GO  b ") == :go(spot(6), none)
expect parsed("direct a slow") == :fly(:visit(spot(3), :direct), :slow)
expect parsed("home fast") == :fly(:course, :fast)
expect parsed("climb") == :fly(:climb(120_000), none)
expect parsed("climb 850") == :fly(:climb(85_000), none)
expect parsed("circle 3") == :fly(:circle(3), none)
expect parsed("cruise") == :set_speed(:cruise)
expect parsed("guess a -0.5") == :guess(spot(3), -50)
expect parsed("marks") == :show(:marks)
expect parsed("rules") == :show(:rules)

test "a mistyped order is refused" {
  line = each(
    "go",
    "go z",
    "go a b",
    "home slow slow",
    "climb 1201",
    "climb -5",
    "circle 0",
    "é",
    "quit now",
    "guess a",
    "guess a nan",
    "guess a 5.1",
    "guess a 1e300",
  )
  expect parsed(line) fails Refusal { .. }
}

expect parsed("circle 99999999999999999999") fails Refusal { .. }
