// A slow, plain model, which lists every deal and crosses out those that a fact rules out. It calls
// nothing of the package's.

// For each of a few places, the hand that has that place's card, or none if the card has been seen.
pub type Owners = List<Int?>

// Where the cards were when the game began, and where they are now.
pub data Deal { first: Owners, now: Owners }

pub type Fact =
  | lacks(Int, List<Int>)
  | holds(Int, List<Int>)
  | holds_between(Int, List<Int>, Int, Int)
  // The list has what each place's card is worth.
  | has_points(Int, List<Int>, Int, Int)
  | was_dealt_between(Int, List<Int>, Int, Int)
  | was_dealt_points(Int, List<Int>, Int, Int)
  | play(Int, Int)
  | receive(Int, Int)

// Every way to deal the first of the places into hands of these sizes.
pub fn all_deals(place_count: Int, hand_sizes: [Int]) -> List<Deal> {
  var deals: List<Owners> = [[]]
  for _ in 0..hand_sizes.sum() {
    var longer = List<Owners>()
    for deal in deals {
      for hand, size in hand_sizes {
        if deal.count(owner => owner == hand) < size { longer.push(deal + [some(hand)]) }
      }
    }

    deals = longer
  }

  for edit deal in deals { deal.grow_to(place_count, none) }
  deals.map(owners => Deal { first: owners, now: owners })
}

// Returns what the deal is after the fact, or none if the fact rules it out.
pub fn after(deal: Deal, fact: Fact) -> Deal? {
  var now = copy deal.now
  agrees = match fact {
    :lacks(hand, places) => places.all(place => now[place] != hand)
    :holds(hand, places) => places.all(place => now[place] == hand)
    :holds_between(hand, places, at_least, at_most) =>
      at_least <= places.count(place => now[place] == hand) <= at_most
    :has_points(hand, worths, at_least, at_most) => at_least <= points(now, hand, worths) <= at_most
    :was_dealt_between(hand, places, at_least, at_most) =>
      at_least <= places.count(place => deal.first[place] == hand) <= at_most
    :was_dealt_points(hand, worths, at_least, at_most) =>
      at_least <= points(deal.first, hand, worths) <= at_most
    :play(hand, place) => replace(edit now[place], none) == hand
    :receive(hand, place) => replace(edit now[place], hand) is none
  }

  if agrees { Deal { ..deal, now } } else { none }
}

pub fn points(deal: Owners, hand: Int, worths: [Int]) -> Int {
  var sum = 0
  for place, owner in deal {
    if owner == hand { sum += worths[place] }
  }

  sum
}
