// Times a computer player thinking its way through whole games. Build it optimized. Its arguments
// are the kinds of game to play, and with none it plays them all. With --one-at-a-time, it draws
// each deal by a call of its own.
import deals { Deals, Evidence }
import random { Rng }
import ./games { Game }

const draws_per_turn = 1000

type Tally {
  is_one_at_a_time: Bool,
  drawn: List<u64> = [],
  turns: Int = 0,
  counting: Duration = 0s,
  odds: Duration = 0s,
  drawing: Duration = 0s,
  // Checksums of every count and odds, and of every deal drawn.
  answers: u64 = 0,
  deals: u64 = 0,
}

fn Tally.total(self) -> Duration { @counting + @odds + @drawing }

fn Tally.think(edit self, edit rng: Rng, evidence: Evidence) {
  start = Clock.monotonic()
  fitting = Deals.new(evidence)
  counted = Clock.monotonic()

  odds = fitting.odds()
  var answers = mix(@answers, u64.wrap(fitting.count()))
  for hand in 0..evidence.hands.size {
    for card in 0..52 { answers = mix(answers, u64.wrap(odds.ways(hand, card))) }
  }

  weighed = Clock.monotonic()
  var deals = @deals
  if @is_one_at_a_time {
    var deal = List.filled(evidence.hands.size, u64(0))
    for _ in 0..draws_per_turn {
      fitting.draw_into(edit rng, edit deal)
      for held in deal { deals = mix(deals, held) }
    }
  } else {
    @drawn.grow_to(draws_per_turn * evidence.hands.size, 0)
    fitting.draw_many(edit rng, edit @drawn)
    for held in @drawn { deals = mix(deals, held) }
  }

  @turns += 1
  @answers = answers
  @deals = deals
  @counting += counted - start
  @odds += weighed - counted
  @drawing += Clock.monotonic() - weighed
}

fn mix(checksum: u64, number: u64) -> u64 { checksum.rotate_left(7) +% number }

fn play_all(game: Game, is_one_at_a_time: Bool) -> Tally {
  var table_rng = random.new(Int(game)), rng = random.new(2027), tally = Tally { is_one_at_a_time }
  for _ in 0..game.times {
    games.play(game, edit table_rng, evidence => tally.think(edit rng, evidence))
  }

  tally
}

// Plays the same games again and again for a second, and returns the fastest round.
fn fastest_round(game: Game, is_one_at_a_time: Bool) -> Tally {
  start = Clock.monotonic()
  var fastest = play_all(game, is_one_at_a_time)
  while Clock.monotonic() - start < 1s {
    tally = play_all(game, is_one_at_a_time)
    if tally.total() < fastest.total() { fastest = tally }
  }

  fastest
}

fn print_row(name: Str, times: [Text], answers: Str, deals: Str) {
  columns = times.map(time => time.pad_start(11)).join("")
  Console.print("{name.pad_end(12)}{columns}{answers.pad_start(18)}{deals.pad_start(18)}")
}

fn milliseconds(time: Duration) -> Text { (1000.0 * time.float_seconds()).to_fixed(1) }

fn main() {
  args = Env.args()
  names = args.filter(arg => arg != "--one-at-a-time")
  print_row("", ["count (ms)", "odds (ms)", "draw (ms)"], "answers", "deals")
  var total = 0s, turns = 0
  for game in Game.all {
    if not names.is_empty() and not names.any(name => name == game.name) { continue }
    tally = fastest_round(game, names.size < args.size)
    times = [tally.counting, tally.odds, tally.drawing].map(milliseconds)
    print_row(game.name, times, tally.answers.hex(16), tally.deals.hex(16))
    total += tally.total()
    turns += tally.turns
  }

  Console.print("{turns} turns took {milliseconds(total)} ms.")
}
