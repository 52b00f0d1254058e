import ./helpers { day }

test "the homes that a payment pays for are listed by id, as text" {
  var receipt = Receipt.new("R", "Ann", day("2020-01-01"), day("2025-01-01"), 11)
  for at in 0..11 { _ = receipt.pay_for("{at}", 1) }
  var caps = Map<Text, Money>()
  expect receipt.pays_for(edit caps).map(part => part.home)[..4] == ["0", "1", "10", "2"]
}
