// Plays whole games, and judges them as a player would: by what was typed and what was printed.
import random { Rng }
import ./day { Day }
import ./deal { Deal, Delivery, Feature, Payment, Terms, Values }
import ./fixtures { gives_no_more }
import ./game { Game }
import ./market { Market, Stall }

// Lines that a player might type, whatever is on the stall.
type Line =
  | offers(u8, Terms)
  | nudges(u8)
  | nudges_b(u8)
  | adds(u8, Feature)
  | drops(u8, Feature)
  | throws_in(Feature)
  | prices_one(u8, Feature)  // Names a price for just that thing, and doesn't insist on it.
  | meets(u8)                // Offers one of the prices that she has asked so far.
  | accepts
  | accepts_b
  | asks(Feature)
  | walks
  | goes_back
  | idles(Idle)

// Lines that should cost nothing, and how the answer to each begins.
table Idle   | text: Str         | answer: Str {
  look       | "look"            | "  Say"
  help       | "help"            | "  70"
  check      | "check 70 teapot" | "  $70 for"
  nonsense   | "70 with haddock" | "She doesn't follow"
  odd_accept | "accept 70"       | "She doesn't follow"
  odd_ask    | "ask haddock"     | "She doesn't follow"
  cents      | "70.50"           | "A price is a whole number"
  two_prices | "70 80"           | "One price at a time"
  relative   | "drop 10"         | "Name the whole price"
  no_price   | "carry"           | "Name a price"
  unclear    | "70 - teapot"     | "Do you mean"
  both_ways  | "70 half cash"    | "That says two things"
  stray_no   | "70? no!"         | "She can't tell what"
  unnamed    | "70 and add it"   | "Name the thing"
  no_time    | "70 deliver it"   | "Say when to deliver"
  pay_time   | "70 pay tonight"  | "Pay cash, half"
  no_subject | "ask"             | "Ask about one thing"
}

// What the player means by a line.
type Intent = offering(Deal) | accepting(Deal) | going_back | other_move | no_move

// What the player has been shown so far. It only reads the screen, and leaves judging it to others.
data Seen {
  stall: Stall,
  a: Deal,
  b: Deal? = none,
  asked: List<Deal>,
  recent: List<Terms> = [Terms {}],  // The terms that she has quoted, latest first.
  steps_back: Int = 0,               // Since she last quoted.
  can_haggle: Bool = true,
  was_warned: Bool = false,
  held: Intent? = none,       // The last line was held back, to be said again.
  money: (Int, Int)? = none,  // The purse and the credit, by the player's own count.
}

fn Seen.new(stall: Stall, opening: Str, money: (Int, Int)? = none) -> Seen {
  a = printed_deal(opening, "A:", stall) else panic("no opening price")
  Seen { stall, a, asked: [a], money }
}

// What a deal takes from the purse and from the credit.
fn charge(deal: Deal) -> (Int, Int) {
  match deal.terms.payment {
    :cash => (deal.price, 0)
    :half => (deal.price.ceil_div(2), deal.price / 2)
    :later => (0, deal.price)
  }
}

fn Seen.is_short_for(self, deal: Deal) -> Bool {
  (purse, credit) = @money else return false
  charge(deal).0 > purse or charge(deal).1 > credit
}

fn Line.said(self, seen: Seen) -> (Text, Intent) {
  stall = seen.stall
  match self {
    :offers(price, terms) => in_full(stall, Deal { terms, price })
    :nudges(percent) => near_a(seen, percent, "", seen.a.terms)
    :nudges_b(price) =>
      ("b {price}", if seen.b is some(b) { :offering(Deal { ..b, price }) } else { :no_move })
    :adds(percent, feature) =>
      near_a(seen, percent, " with {stall.name(feature)}", seen.a.terms.setting(feature, true))
    :drops(_, :piece) => ("70 without {stall.name(:piece)}", :no_move)
    :drops(percent, feature) =>
      near_a(seen, percent, " without {stall.name(feature)}", seen.a.terms.setting(feature, false))
    :throws_in(feature) => {
      more = Deal { ..seen.a, terms: seen.a.terms.setting(feature, true) }
      is_more = not gives_no_more(more.terms, seen.a.terms)
      ("throw in the {stall.name(feature)}", if is_more { :offering(more) } else { :no_move })
    }
    :prices_one(price, feature) => {
      more = Deal { terms: seen.a.terms.setting(feature, true), price }
      ("add the {stall.name(feature)} for {price}", :offering(more))
    }
    :meets(which) => in_full(stall, seen.asked[Int(which) % seen.asked.size])
    :accepts => ("accept", :accepting(seen.a))
    :accepts_b => ("accept b", if seen.b is some(b) { :accepting(b) } else { :no_move })
    :asks(feature) => ("ask {stall.name(feature)}", :other_move)
    :walks => ("walk", :other_move)
    :goes_back => ("back", :going_back)
    :idles(idle) => (idle.text, :no_move)
  }
}

fn Line.is_insisted_on(self) -> Bool { self is not :prices_one(_, _) }

fn in_full(stall: Stall, offer: Deal) -> (Text, Intent) {
  signs =
    Feature.all[1..].map(f => "{if offer.terms.includes(f) { "+" } else { "-" }}{stall.name(f)}")
  ("{offer.price} {signs.join(" ")}", :offering(offer))
}

fn near_a(seen: Seen, percent: u8, words: Str, terms: Terms) -> (Text, Intent) {
  price = seen.a.price * (50 + percent % 50) / 100
  ("{price}{words}", :offering(Deal { terms, price }))
}

// Reads the deal in the row with this label, such as "A: $90 for desk + owl, carry, cash".
fn printed_deal(screen: Str, label: Str, stall: Stall) -> Deal? {
  rows = screen.lines()
  row = try rows.first_where(line => line.starts_with("  {label} "))
  (before, some(after)) = row.cut_text(" for ") else return none
  spaced = after.replace(",", "")
  words = spaced.words().list()
  var extras = [false; 4]
  for at in 0..4 { extras[at] = words.has(stall.goods[at + 1].name) }
  [delivery] = words.filter_map(word => Delivery.from_name(word)) else panic("no delivery")
  [payment] = words.filter_map(word => Payment.from_name(word)) else panic("no payment")
  price = before.cut_last('$').1?.to_int() else panic("no price")
  Deal { terms: Terms { extras, delivery, payment }, price }
}

fn is_call_back(screen: Str) -> Bool { screen.contains("split the difference") }

// Whether the A and B on this screen are a counteroffer or a call-back, and not just shown again.
fn Seen.is_new_quote(self, intent: Intent, screen: Str) -> Bool {
  (intent is :offering(_) and @can_haggle) or is_call_back(screen)
}

fn Seen.read(edit self, intent: Intent, screen: Str) {
  @held = if screen.contains("Say it again") { intent } else { none }
  @was_warned = @was_warned or screen.contains("patience is nearly gone")
  @a = printed_deal(screen, "A:", @stall) else return
  @b = printed_deal(screen, "B:", @stall)
  @asked.push_unique(@a)
  if @b is some(b) { @asked.push_unique(b) }
  if @is_new_quote(intent, screen) { @start_afresh() }
  if intent == :going_back { @steps_back += 1 }
  @can_haggle = screen.contains("You have patience for")
}

fn Seen.start_afresh(edit self) {
  fresh: List<Terms> = if @b is some(b) { [b.terms, @a.terms] } else { [@a.terms] }
  @recent = fresh + @recent.filter(terms => not fresh.has(terms))
  @steps_back = 0
}

// A line, and all that came of it.
data Reply {
  line: Line,
  intent: Intent,
  screen: Text,
  is_free: Bool,  // It left the bargain just as it was.
}

// Judges a reply by what the player had seen before it, and by their own values.
fn expect_fair_reply(seen: Seen, values: Values, reply: Reply) {
  if reply.intent is :offering(asked) | :accepting(asked) and seen.is_short_for(asked) {
    (purse, credit) = seen.money else panic("it's a day")
    expect reply.screen.lines()[1..]
      == ["You can't pay for that. Purse ${purse}, credit ${credit}."]
    expect reply.is_free
  } else if seen.held != reply.intent and doubt(seen, reply.intent, values) is some(warning) {
    expect reply.screen.contains(warning) and reply.screen.count("Say it again") == 1
    expect reply.is_free
  } else {
    expect not reply.screen.contains("Say it again")
    expect_fair_outcome(seen, reply)
    expect_fair_quotes(seen, reply.intent, reply.screen)
  }
}

// The words that should hold a line back, unless it's being said again.
fn doubt(seen: Seen, intent: Intent, values: Values) -> Text? {
  match intent {
    :offering(offer) if is_too_late(seen, offer) => none
    :offering(asked) | :accepting(asked) if asked.buyer_gain(values) < 0 => "worse for you"
    :offering(offer) => {
      tags = Feature.all.filter(f => offer.terms.includes(f)).sum(f => seen.stall.tag(f))
      if offer.price < tags.ceil_div(2) { "under half the tags" } else { none }
    }
    :accepting(_) | :going_back | :other_move | :no_move => none
  }
}

fn meets_her_price(seen: Seen, offer: Deal) -> Bool {
  seen.asked.any(quote => gives_no_more(offer.terms, quote.terms) and offer.price >= quote.price)
}

fn is_too_late(seen: Seen, offer: Deal) -> Bool {
  not seen.can_haggle and not meets_her_price(seen, offer)
}

// The deal, the counteroffer or the walkout is one that the line could lead to.
fn expect_fair_outcome(seen: Seen, reply: Reply) {
  screen = reply.screen
  struck = printed_deal(screen, "Result", seen.stall)
  expect screen.contains("shakes on it") == (struck is not none)
  match reply.intent {
    :accepting(quote) => { expect struck == quote }
    :offering(offer) if not is_too_late(seen, offer) => {
      if meets_her_price(seen, offer) or struck is not none { expect struck == offer }
      if printed_deal(screen, "A:", seen.stall) is some(counter) {
        expect counter.terms == offer.terms and counter.price > offer.price
      }
    }
    :other_move => { expect struck is none }
    :offering(_) | :going_back | :no_move => { expect reply.is_free }
  }

  if screen.contains("We're closed") { expect seen.was_warned }
  if reply.line is :idles(idle) { expect screen.starts_with(idle.answer) }
}

// Only a counteroffer or a call-back may change B, and only those and `back` may change A.
fn expect_fair_quotes(seen: Seen, intent: Intent, screen: Str) {
  shown = printed_deal(screen, "A:", seen.stall)
  if intent == :going_back {
    expect shown == step_back(seen)
    expect screen.starts_with(if shown is none { "There's nothing to go back to." } else { "  A:" })
  }

  a = shown else return
  b = printed_deal(screen, "B:", seen.stall)
  if not seen.is_new_quote(intent, screen) {
    expect b == seen.b and (intent == :going_back or a == seen.a)
  }

  if is_call_back(screen) {
    is_outdone =
      seen.b is some(last) and gives_no_more(last.terms, a.terms) and a.price <= last.price
    expect b == if is_outdone { none } else { seen.b }
  }

  expect_no_dearer(a, seen.asked)
  if b is some(other) { expect_no_dearer(other, seen.asked + [a]) }
  expect_true_money(seen, screen)
}

// Returns the A that `back` should print.
fn step_back(seen: Seen) -> Deal? {
  choices = seen.recent.filter(terms => terms != seen.b?.terms)
  if choices.size == 1 { return none }
  var cheapest = Deal { terms: choices[(seen.steps_back + 1) % choices.size], price: 0 }
  while not meets_her_price(seen, cheapest) { cheapest.price += 1 }
  cheapest
}

fn expect_no_dearer(quote: Deal, asked: [Deal]) {
  for earlier in asked {
    if gives_no_more(quote.terms, earlier.terms) { expect quote.price <= earlier.price }
  }
}

// In a day, the purse and the credit come under A and B, with whichever can't be paid for.
fn expect_true_money(seen: Seen, screen: Str) {
  (purse, credit) = seen.money else return
  a = printed_deal(screen, "A:", seen.stall) else panic("no A")
  b = printed_deal(screen, "B:", seen.stall)
  remark = match (seen.is_short_for(a), b is some(other) and seen.is_short_for(other)) {
    (false, false) => ""
    (true, false) => " You can't pay for A."
    (false, true) => " You can't pay for B."
    (true, true) => " You can't pay for A or B."
  }

  expect screen.contains(")\nPurse ${purse}, credit ${credit}.{remark}\n")
}

fn dollars_in(row: Str) -> List<Int> {
  row.words().filter_map(word => word.replace("$", "").to_int())
}

// Reads the two gains from a row such as "Missed  +$3  -$20  $90 for desk, carry, cash".
fn gains_in(row: Str) -> (Int, Int) {
  dollars = dollars_in(row)
  (dollars[0], dollars[1])
}

// Works out the same from the row's price and terms, and the revealed values.
fn gains_from_values(row: Str, screen: Str) -> (Int, Int) {
  (_, some(terms)) = row.cut_text(" for ") else return (0, 0)
  price = dollars_in(row)[2]
  var yours = 0, hers = 0
  for line in screen.lines() {
    [name, _, _, _, _] = line.words().list() else continue
    if not terms.replace(",", "").words().has(name) { continue }
    [to_you, to_her, _, _] = dollars_in(line) else panic("not a row of values")
    yours += to_you
    hers += to_her
  }

  (yours - price, price - hers)
}

// The most that the two sides could gain between them, found one topic at a time.
fn most_to_gain(setup: Market) -> Int {
  shares = Feature.all.map(f => setup.buyer.values.value(f) - setup.character.values.value(f))
  [piece, .., saturday, tonight, half, later] = shares else panic("there are nine features")
  piece
    + shares[1..5].sum(extra => max(extra, 0))
    + max(max(saturday, tonight), 0)
    + max(max(half, later), 0)
}

// The same, by trying every deal that the player could pay for and that leaves neither worse off.
fn most_within_reach(setup: Market, seen: Seen, you: Int, her: Int) -> Int {
  var most = you + her
  for number in 0..144 {
    extras = [(number & 1) > 0, (number & 2) > 0, (number & 4) > 0, (number & 8) > 0]
    terms = Terms {
      extras,
      delivery: Delivery.all[number / 48],
      payment: Payment.all[number / 16 % 3],
    }

    (yours, hers) = (setup.buyer.values.total(terms), setup.character.values.total(terms))
    var price = 0
    while not seen.is_short_for(Deal { terms, price }) {
      if yours - price >= you and price - hers >= her { most = max(most, yours - hers) }
      price += 1
    }
  }

  most
}

fn expect_true_values(screen: Str, setup: Market) {
  rows = screen.lines().map(line => line.words().list().join(" "))
  for feature in Feature.all {
    (yours, hers) = (setup.buyer.values.value(feature), setup.character.values.value(feature))
    expect rows.any(row => row.starts_with("{setup.stall.name(feature)} ${yours} ${hers} "))
  }
}

fn expect_fair_debrief(screen: Str, setup: Market, seen: Seen) {
  expect_true_values(screen, setup)
  rows = screen.lines().filter(line => line.starts_with("  Result") or line.starts_with("  Missed"))
  for row in rows { expect gains_in(row) == gains_from_values(row, screen) }
  (you, her) = gains_in(rows[0])
  expect her >= 0
  for row in rows[1..] {
    (you_could, she_could) = gains_in(row)
    expect you_could >= you and she_could >= her and you_could + she_could > you + her
    expect printed_deal(row, "Missed", setup.stall) is some(missed)
      and not seen.is_short_for(missed)
  }

  expect screen.contains("You missed nothing") == (rows.size == 1)

  // The first missed deal is the best one. If none is shown, the result was.
  (your_best, her_best) = gains_in(rows.get(1) else rows[0])
  expect your_best + her_best
    == if seen.money is none {
      most_to_gain(setup)
    } else {
      most_within_reach(setup, seen, you, her)
    }

  expect rows.size <= 4
}

// Types lines into a game, and has each reply judged.
data Player {
  game: Game,
  seen: Seen,
  screen: Text,  // The latest.
  typed: List<Text> = [],
  last_line: Line? = none,
}

fn Player.new(take game: Game, opening: Str, money: (Int, Int)? = none) -> Player {
  seen = Seen(game.bargain.market.stall, opening, money)
  expect_true_money(seen, opening)
  Player { game, seen, screen: opening }
}

fn Player.type_once(edit self, line: Line) {
  (text, intent) = line.said(@seen)
  before = @game.bargain
  @screen = @game.respond(text)
  @typed.push(text)
  @last_line = line

  reply = Reply { line, intent, screen: @screen, is_free: @game.bargain == before }
  expect_fair_reply(@seen, before.market.buyer.values, reply)
  @seen.read(intent, @screen)
}

// Stops when the bargain ends.
fn Player.play(edit self, lines: [Line]) {
  for line in lines {
    if @game.is_over() { return }
    @type_once(line)
    if @seen.held is not none and line.is_insisted_on() { @type_once(line) }
  }
}

// The last line that was played, and the screen that ended the game.
data Finish { line: Line?, screen: Text }

fn play(seed: u64, lines: [Line]) -> Finish {
  setup = Market(seed)
  game = Game(setup)
  var player = Player(game, game.opening())
  player.play(lines)
  screen = if player.game.is_over() { player.screen } else { player.game.abandon() }
  expect_fair_debrief(screen, setup, player.seen)
  expect player.game.bargain.market == setup
  Finish { line: player.last_line, screen }
}

// The lines that struck a deal.
fn closing_lines(games: [Finish]) -> List<Line> {
  games.filter(game => game.screen.contains("shakes on it")).filter_map(game => game.line)
}

// A series plays the stalls from 0 up, with lines drawn from the seeds from `first_seed` up. Those
// are clear of the stalls' own seeds, so that the lines don't echo a stall's draws, and of each
// other, so that no two series type the same lines.
table Series       | size: Int | first_seed: Int {
  long_games       | 400       | 1000
  call_backs       | 200       | 2000
  long_days        | 150       | 3000
  games_going_back | 200       | 4000
  spelled_out      | 200       | 5000
  days_going_back  | 50        | 6000
}

fn Series.run<T>(self, at_stall: fn(u64, edit Rng) -> T) -> List<T> {
  List.filled_by(@size, number => {
    var rng = random.new(u64(@first_seed + number))
    at_stall(u64(number), edit rng)
  })
}

test "whatever is typed, what's printed keeps the rules" (seed: u64, lines: List<Line>) {
  _ = play(seed, lines)
}

// Generated lines tend to end a game at once, so these mostly keep it going.
fn patient_line(edit rng: Rng) -> Line {
  feature = Feature.all[rng.below(Feature.all.size)]
  percent = u8(rng.below(45))
  match rng.below(32) {
    0 => :accepts
    1 => :accepts_b
    2 => :meets(percent)
    3 => :walks
    4..=5 => :throws_in(feature)
    6..=7 => :nudges_b(80 + 2 * percent)
    8..=11 => :asks(feature)
    12..=15 => :nudges(percent)
    16..=20 => :adds(percent, feature)
    21..=22 => :drops(percent, feature)
    23..=24 => :prices_one(percent, feature)
    else => :idles(Idle.all[rng.below(Idle.all.size)])
  }
}

fn patient_lines(edit rng: Rng, count: Size = 30) -> List<Line> {
  List.filled_by(count, _ => patient_line(edit rng))
}

test "long games keep the rules, and end in every way" {
  games = Series.long_games.run((seed, edit rng) => play(seed, patient_lines(edit rng)))
  deals = closing_lines(games)
  expect deals.count(line => line is :accepts) >= 20
  expect deals.count(line => line is :accepts_b) >= 20
  expect deals.count(line => line is :meets(_)) >= 20
  expect deals.count(line => line is :nudges(_) | :adds(_, _) | :drops(_, _)) >= 20
  expect deals.count(line => line is :nudges_b(_)) >= 5
  expect deals.count(line => line is :throws_in(_)) >= 5
  expect games.count(game => game.screen.contains("We're closed")) >= 20
  expect games.count(game => game.screen.contains("You walk off")) >= 20
  expect games.count(game => game.screen.contains("Patience left: you 0")) >= 20
}

// Drawn lines seldom earn a call-back, so this haggles politely over one thing and then walks.
fn angling_for_call_back(seed: u64) -> List<Line> {
  [:adds(30, Feature.all[Int(seed % 9)]), :nudges(30), :walks]
}

test "games keep the rules after a call-back" {
  games = Series.call_backs.run((seed, edit rng) => {
    play(seed, angling_for_call_back(seed) + patient_lines(edit rng))
  })

  deals = closing_lines(games)
  expect deals.count(line => line is :accepts_b) >= 10
  expect deals.count(line => line is :meets(_)) >= 10
  expect deals.count(line => line is :nudges_b(_)) >= 5
}

// Goes back up to three times before each line.
fn with_backs(edit rng: Rng, lines: [Line]) -> List<Line> {
  lines.flat_map(line => List.filled(rng.below(4), Line.goes_back) + [line])
}

test "games keep the rules when the player keeps going back" {
  games = Series.games_going_back.run((seed, edit rng) => {
    // She has then quoted anything from just her opening price to a call-back.
    opening = angling_for_call_back(seed)[..Int(seed % 4)]
    lines = patient_lines(edit rng)
    play(seed, opening + with_backs(edit rng, lines))
  })

  deals = closing_lines(games)
  expect deals.count(line => line is :accepts) >= 10
  expect deals.count(line => line is :nudges(_) | :adds(_, _) | :drops(_, _)) >= 10
}

// Plays the lines beside a game with no `back` and each offer in full. Returns what both replied.
fn replies_either_way(seed: u64, lines: [Line]) -> List<Text> {
  var plain = Game(Market(seed)), replies = List<Text>()
  var player = Player(plain, plain.opening())
  for line in lines {
    if player.game.is_over() { break }
    (text, intent) = line.said(player.seen)
    player.type_once(line)
    if line is :goes_back {
      _ = plain.respond("look")  // Either is a line in between, for a move that was held back.
      continue
    }

    stall = player.seen.stall
    spelled_out = if intent is :offering(offer) { in_full(stall, offer).0 } else { text }
    expect plain.respond(spelled_out) == player.screen and plain.bargain == player.game.bargain
    replies.push(player.screen)
  }

  replies
}

test "she answers as if the player had never gone back, and had spelled each offer out" {
  games = Series.spelled_out.run((seed, edit rng) => {
    offers = List.filled_by(2 + Int(seed % 4), _ => Line.adds(35, Feature.all[rng.below(9)]))
    replies_either_way(seed, with_backs(edit rng, offers + [Line.walks, Line.walks]))
  })

  replies = games.flat_map(game => game)
  for outcome in ["shakes on it", "split the difference", "You walk off", "She's annoyed"] {
    expect replies.count(reply => reply.contains(outcome)) >= 10
  }
}

// Drawn lines hardly ever hit on the best terms.
test "playing again for the best missed terms misses nothing" (seed: u64) {
  walkout = play(seed, [:walks]).screen
  best = printed_deal(walkout, "Missed", Market(seed).stall) else panic("there's always a deal")
  expect play(seed, [:offers(0, best.terms), :accepts]).screen.contains("You missed nothing")
}

// Judges the day's open stall as a game of its own, and then types the same lines into the day.
// Returns the screen that ended the bargain, and what the day added to it.
fn visit(edit day: Day, money: (Int, Int), lines: [Line]) -> (Text, Text) {
  var player = Player(day.game, day.opening(), money)
  player.play(lines + [Line.walks, Line.walks])
  expect_fair_debrief(player.screen, day.game.bargain.market, player.seen)

  var reply = ""
  for text in player.typed { reply = day.respond(text) }
  added = reply.strip_prefix(player.screen) else panic("the day played it differently")
  (player.screen, added)
}

// Checks that a stall's things are worth what they were before, and notes the new ones.
fn expect_same_buyer(edit worths: Map<Text, Int>, day: Day, bought: Set<Text>) {
  setup = day.game.bargain.market
  for feature in Feature.all {
    (name, worth) = (setup.stall.name(feature), setup.buyer.values.value(feature))
    expect worth == if bought.has(name) { 0 } else { worths.get_or_insert(name, worth) }
    expect (day.game.bargain.seller.guess.value(feature) == 0) == bought.has(name)
  }
}

// Returns what's left of the purse and the credit.
fn play_day(seed: u64, stalls: [List<Line>; 3]) -> (Int, Int) {
  var day = Day(seed), purse = 250, credit = 150, worths = Map<Text, Int>(), bought = Set<Text>()
  var rows = List<List<Int>>(), reckoning = ""
  for lines in stalls {
    expect_same_buyer(edit worths, day, bought)
    stall = day.game.bargain.market.stall
    (cards, added) = visit(edit day, (purse, credit), lines)
    struck = printed_deal(cards, "Result", stall)
    for good in Feature.all[..5] {
      if struck?.terms.includes(good) == true { bought.add(stall.name(good)) }
    }

    (paid, owed) = struck.map(deal => charge(deal)) else (0, 0)
    purse -= paid
    credit -= owed
    expect purse >= 0 and credit >= 0
    (you, her) = gains_in(cards.cut_text("  Result").1 else panic("no result"))
    left = cards.cut_text("you left").1.map(rest => dollars_in(rest)[0]) else 0
    rows.push([you, her, left, paid, owed])
    reckoning = added
  }

  rows.push(List.filled_by(5, column => rows.sum(row => row[column])))
  expect day.is_over() and reckoning.lines()[4..].map(row => dollars_in(row)) == rows
  (purse, credit)
}

test "whatever is typed in a day, what's printed keeps the rules" (
  seed: u64,
  stalls: [List<Line>; 3],
) {
  _ = play_day(seed, stalls)
}

fn shopping(edit rng: Rng) -> List<Line> {
  wishes: [Feature; 3] = [:teapot, :half, :later]
  opening: List<Line> = [:adds(40, wishes[rng.below(3)])]
  opening + patient_lines(edit rng, 6) + [Line.accepts_b, Line.accepts]
}

fn day_of_shopping(edit rng: Rng) -> [List<Line>; 3] {
  [shopping(edit rng), shopping(edit rng), shopping(edit rng)]
}

test "long days keep the rules, and often run short of money" {
  left = Series.long_days.run((seed, edit rng) => play_day(seed, day_of_shopping(edit rng)))
  expect left.count(((purse, _)) => purse < 60) >= 20
  expect left.count(((_, credit)) => credit < 60) >= 20
}

test "days keep the rules when the player keeps going back" {
  _ = Series.days_going_back.run((seed, edit rng) => {
    var stalls = day_of_shopping(edit rng)
    for edit lines in stalls { lines = with_backs(edit rng, lines) }
    play_day(seed, stalls)
  })
}
