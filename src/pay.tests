import ./rulings { Ruling }
import ./samples { hours }

fn stretch(period: Str, rate: Rate) -> Stretch {
  Stretch { hours: hours(period), ruling: Ruling { kind: :ordinary, rate } }
}

test "a line pays the wage for its time, times its rate" {
  pay = price(
    [stretch("09:00-10:30", 1), stretch("10:30-11:00", 1.67), stretch("11:00-12:00", 0)],
    300,
  )
  expect pay.lines.map(line => "{line.minutes} {line.amount}")
    == ["90 450.00", "30 250.50", "60 0.00"]
  expect pay.total == 700.50
}

test "cutting time more finely doesn't change the total" {
  pay = price(
    [stretch("09:00-09:20", 1), stretch("09:20-09:40", 1), stretch("09:40-10:00", 1)],
    100,
  )
  expect pay.lines.map(line => "{line.amount}") == ["33.33", "33.34", "33.33"]
  expect pay.total == 100
}

test "half a cent goes to the employee" {
  expect price([stretch("09:00-09:30", 1)], 0.01).total == 0.01
}

test "pay that doesn't fit is refused" {
  expect price([stretch("09:00-11:00", 1)], 90_000_000_000_000_000) fails TooLarge {}
  expect price([stretch("09:00-11:00", 900_000_000_000_000)], 1) fails TooLarge {}
}

test "lines that each fit are refused if together they don't" {
  rate: Rate = 900_000_000_000_000
  expect price([stretch("09:00-09:01", rate)], 0).total == 0
  expect price([stretch("09:00-09:01", rate), stretch("09:01-09:02", rate)], 0) fails TooLarge {}
}

test "the largest pay that fits is accepted" {
  most = Money.units(Int.max_value())
  expect price([stretch("09:00-10:00", 1)], most).total == most
  expect price([stretch("09:00-10:00", 1.0001)], most) fails TooLarge {}
}
