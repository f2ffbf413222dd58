test card {
  "2C" => 0
  "AC" => 12
  "TD" => 21
  "AS" => 51
}

test "each suit's mask has that suit's cards" {
  expect text(hearts) == "AH KH QH JH TH 9H 8H 7H 6H 5H 4H 3H 2H"
  expect [clubs, diamonds, spades].map(suit => text(suit & cards("2C 3D 4H 5S")))
    == ["2C", "3D", "5S"]
  expect deck.count_ones() == 52
}

test "a set of cards reads back from its text" (bits: u64) {
  expect cards(text(bits & deck)) == bits & deck
}

test "a bad name is refused" {
  expect card(each("", "Q", "SQ", "1S", "10S", "QX", "é")) fails :not_a_card(_)
  expect cards("QS 2C QS") fails :repeated("QS")
}

test "only aces, kings, queens and jacks have high-card points" {
  suit = each("C", "D", "H", "S")
  expect ["A", "K", "Q", "J"].map(rank => high_card_points.worth(card(rank + suit))) == [4, 3, 2, 1]
  expect high_card_points.points(u64.max_value()) == 40
}
