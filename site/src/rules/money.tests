expect dollars(1_250_000) == "$1,250,000"
expect [signed(40), signed(0), signed(-1200)] == ["+$40", "$0", "−$1,200"]

test "a brief sum keeps about three digits" {
  expect [999, 1000, 2550, 12_345].map(brief) == ["$999", "$1K", "$2.55K", "$12.3K"]
  expect [250_400, 999_600, -1_025_000].map(brief) == ["$250K", "$1M", "−$1.03M"]
}

test "sums are read as brokers write them" {
  expect read_dollars(" $1,250,000 ") == 1_250_000
  expect read_dollars("250K") == 250_000
  expect read_dollars("1.25 m") == 1_250_000
  expect read_dollars("500.00") == 500
  expect read_dollars("0") == 0
}

test "text that isn't plainly a whole sum is refused" {
  typed = each("", "$", "k", ".", "-5", "+5", "1,50", ",500", "12.50", "1.0001k", "1 000", "5é")
  expect read_dollars(typed) is none
  expect read_dollars("10001m") is none
  expect read_dollars("99999999999999999999999") is none
}

test "a sum reads back as it's shown" (amount: Dollars) {
  expect read_dollars(dollars(amount)) == amount
}

test "no text makes the reader panic" (typed: Text) {
  _ = read_dollars(typed)
  _ = read_dollars("1.{typed}k")
}

expect [0, 99, 101, 250_000, 1_025_000].map(round_up) == [0, 99, 110, 250_000, 1_100_000]
