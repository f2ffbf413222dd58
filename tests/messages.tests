import deals { Contradiction, Limit, PointLimit, Scale, TooLarge }
import deals/standard { NameError, cards }

fn contradiction(reason: Contradiction) -> Text { "{reason}" }

test contradiction {
  :sizes_do_not_add_up        => "the hands' sizes don't add up to the number of unseen cards"
  :card_is_not_hidden(5)      => "card 5 isn't one of the unseen cards"
  :card_is_still_hidden(5)    => "card 5 is already in a hidden hand"
  :hand_cannot_hold(2, 5)     => "hand 2 is known not to hold card 5"
  :card_has_no_owner(5)       => "no hand can hold card 5"
  :hand_size_cannot_be_met(2) => "hand 2 can't have the right number of cards"
}

test "a limit that can't be met is spelled out" {
  limit = Limit { hand: 1, cards: 0x1fff, at_least: 5, at_most: 6 }
  expect contradiction(:limit_cannot_be_met(limit))
    == "hand 1 can't hold from 5 to 6 of the cards 0x1fff"
}

test "a point limit that can't be met is spelled out" {
  limit = PointLimit { hand: 1, scale: Scale.new([4]), at_least: 15, at_most: 17 }
  expect contradiction(:point_limit_cannot_be_met(limit))
    == "hand 1 can't have from 15 to 17 points"
}

test "a full table names the option that raises it" {
  expect "{TooLarge.table_is_full(9)}" == "counting the deals needs a max_table_size of more than 9"
}

test "a bad name is quoted back" {
  expect "{NameError.not_a_card("1S")}" == "1S isn't the name of a card, such as QS or TH"
}

test "a card that's listed twice is named" {
  expect cards("QS 2C QS") fails reason and "{reason}" == "QS is listed twice"
}
