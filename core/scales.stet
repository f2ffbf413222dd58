// What each card is worth in some game, and so how many points a set of cards has.
part proofs/scales

must only panic explicitly

import ./cards { Card, Cards, Count, has, only }

// The points of one card.
pub type Worth = Int where 0 <= it <= 31

// The points of a hand. No 64 cards are worth 2,000, so as a maximum that means none.
pub type Points = Int where 0 <= it <= 2000

// `digits[n]` has the cards whose worth has bit n set, so adding up a hand takes no loop.
pub type Scale { internal readonly digits: [Cards; 5] }

Scale is Equal

// Card n is worth `worths[n]`, and any card past the end of the list is worth nothing.
pub fn Scale.new(worths: [Int]) -> Scale {
  require worths.size <= 64, worths.all(worth => 0 <= worth <= 31)
  claim every card in 0..64 { result.worth(card) == (worths.get(card) else 0) }

  Scale {
    digits: [
      with_digit(worths, 0),
      with_digit(worths, 1),
      with_digit(worths, 2),
      with_digit(worths, 3),
      with_digit(worths, 4),
    ],
  }
}

fn with_digit(worths: [Int], place: Card) -> Cards {
  require worths.size <= 64
  claim every card in 0..64 {
    has(result, card) == (((worths.get(card) else 0) >> place) & 1 == 1)
  }

  var found: Cards = 0
  for card, worth in worths {
    if (worth >> place) & 1 == 1 { found |= only(card) }
  }

  found
}

pub fn Scale.worth(self, card: Card) -> Worth {
  Int(has(@digits[0], card))
    + 2 * Int(has(@digits[1], card))
    + 4 * Int(has(@digits[2], card))
    + 8 * Int(has(@digits[3], card))
    + 16 * Int(has(@digits[4], card))
}

// What the cards are worth together.
pub fn Scale.points(self, cards: Cards) -> Points {
  (cards & @digits[0]).count_ones()
    + 2 * (cards & @digits[1]).count_ones()
    + 4 * (cards & @digits[2]).count_ones()
    + 8 * (cards & @digits[3]).count_ones()
    + 16 * (cards & @digits[4]).count_ones()
}

// The cards that are worth something.
internal fn Scale.scoring(self) -> Cards {
  @digits[0] | @digits[1] | @digits[2] | @digits[3] | @digits[4]
}

// The same scale, but with any card outside these worth nothing.
internal fn Scale.within(self, cards: Cards) -> Scale {
  Scale {
    digits: [
      @digits[0] & cards,
      @digits[1] & cards,
      @digits[2] & cards,
      @digits[3] & cards,
      @digits[4] & cards,
    ],
  }
}

// The most points that `count` cards can have. Each round takes a point from every card that has
// one left, and the best hand has as many of those cards as it can.
internal fn Scale.most_points(self, count: Count) -> Points {
  claim result <= @points(u64.max_value())
  claim every held: Cards {
    if held.count_ones() <= count { @points(held) <= result }
  }

  var most = 0, rest = copy self
  for round in 0..31 {
    invariant every card in 0..64 { rest.worth(card) <= 31 - round }
    invariant 0 <= most <= @points(u64.max_value()) - rest.points(u64.max_value())
    invariant every held: Cards {
      if held.count_ones() <= count { @points(held) <= most + rest.points(held) }
    }

    prove every held: Cards {
      rest.points(held) == rest.less_one().points(held) + (held & rest.scoring()).count_ones()
    } by {
      one_is_taken(rest, held)
    }

    prove every held: Cards {
      (held & rest.scoring()).count_ones() <= min(held.count_ones(), rest.scoring().count_ones())
    }

    prove u64.max_value() & rest.scoring() == rest.scoring()
    proof one_is_taken(rest, u64.max_value())
    most += min(count, rest.scoring().count_ones())
    rest = rest.less_one()
  }

  proof none_are_worth(rest)
  most
}

// Subtracts 1 from the worth of each card that has any.
fn Scale.less_one(self) -> Scale {
  claim every card in 0..64 { result.worth(card) == max(@worth(card) - 1, 0) }

  // A digit flips in the cards that borrow from it.
  ones = @scoring()
  twos = ones & ~@digits[0]
  fours = twos & ~@digits[1]
  eights = fours & ~@digits[2]
  sixteens = eights & ~@digits[3]
  Scale {
    digits: [
      @digits[0] ^ ones,
      @digits[1] ^ twos,
      @digits[2] ^ fours,
      @digits[3] ^ eights,
      @digits[4] ^ sixteens,
    ],
  }
}
