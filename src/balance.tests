// Scripted buyers play many stalls, to check that the game rewards what it's meant to teach.
import ./bargain { Bargain }
import ./deal { Deal, Feature, Terms, Values }
import ./fixtures { offer }
import ./market { Market }

const stalls = 100

// A buyer opens at a percentage of their own value, and concedes a percentage of the gap.
table Style  | bundles: Bool | opening: Int | conceding: Int {
  coy        | true          | 45           | 25
  frank      | true          | 65           | 25
  eager      | true          | 80           | 50
  rude       | true          | 20           | 25
  price_only | false         | 45           | 25
}

// Asks for what's worth more than its tag, unless she seems attached to it.
fn wish_list(setup: Market) -> Terms {
  var terms = Terms {}
  for feature in Feature.all {
    is_dear =
      setup.stall.good(feature) is not none and setup.character.shown_care(feature) == :great
    if setup.buyer.values.value(feature) > setup.stall.tag(feature) and not is_dear {
      terms = terms.setting(feature, true)
    }
  }

  terms
}

fn best_quote(played: Bargain, style: Style) -> Deal {
  values = played.market.buyer.values
  other = played.seller.suggestion?.deal else return played.seller.quote
  is_better = other.buyer_gain(values) > played.seller.quote.buyer_gain(values)
  if style.bundles and is_better { other } else { played.seller.quote }
}

fn play(setup: Market, style: Style) -> Bargain {
  values = setup.buyer.values
  var played = Bargain(setup), terms = if style.bundles { wish_list(setup) } else { Terms {} }
  var gain = values.total(terms) * (100 - style.opening) / 100
  while played.can_haggle() and not played.seller.is_restless() {
    event = played.play(:offer(Deal { terms, price: max(values.total(terms) - gain, 0) }))
    if event is :ended(_) { return played }
    quote = best_quote(played, style)
    terms = quote.terms
    gain -= max((gain - quote.buyer_gain(values)) * style.conceding / 100, 3)
  }

  quote = best_quote(played, style)
  _ = played.play(if quote.buyer_gain(values) > 0 { :accept(quote) } else { :quit })
  played
}

fn games(style: Style) -> List<Bargain> {
  List.filled_by(stalls, seed => play(Market(u64(seed)), style))
}

fn gains(played: Bargain) -> deal.Gains { played.market.stakes().gains(played.ending?.deal()) }

fn miss(guess: Values, played: Bargain, feature: Feature) -> Int {
  (guess.value(feature) - played.market.buyer.values.value(feature)).abs()
}

fn error(guess: Values, played: Bargain) -> Int {
  Feature.all.sum(feature => miss(guess, played, feature))
}

fn takings(style: Style) -> Int { games(style).sum(played => gains(played).buyer) }

test "it pays to bargain over more than the price, and to be neither eager nor rude" {
  coy = takings(:coy)
  expect coy > 2 * takings(:price_only)
  expect coy > 2 * takings(:eager)
  expect coy > takings(:rude) * 5 / 4
}

test "she learns the buyer's values, and learns more from an eager one" {
  before = games(:eager).sum(played => error(Bargain(played.market).seller.guess, played))
  eager = games(:eager).sum(played => error(played.seller.guess, played))
  coy = games(:coy).sum(played => error(played.seller.guess, played))
  expect eager < before * 85 / 100
  expect coy < before * 90 / 100
  expect eager < coy * 95 / 100
}

test "she learns at most stalls, and not just on average" {
  improved = games(each(Style.coy, Style.eager)).count(played => {
    error(played.seller.guess, played) < error(Bargain(played.market).seller.guess, played)
  })

  expect improved >= stalls * 8 / 10
}

test "she learns about each extra, delivery and payment from a coy buyer" {
  played = games(:coy)
  for feature in Feature.all[1..] {
    before = played.sum(game => miss(Bargain(game.market).seller.guess, game, feature))
    expect played.sum(game => miss(game.seller.guess, game, feature)) < before * 92 / 100
  }
}

// The main piece is in every offer, so only the prices can tell her about it.
test "she learns about the main piece from a buyer who opens as she expects" {
  played = games(:frank)
  before = played.sum(game => miss(Bargain(game.market).seller.guess, game, :piece))
  expect played.sum(game => miss(game.seller.guess, game, :piece)) < before * 75 / 100
}

test "a sensible buyer nearly always gets a deal, and she does well by it too" {
  played = games(:coy)
  expect played.count(game => game.ending?.deal() is not none) >= stalls * 9 / 10
  expect played.sum(game => gains(game).merchant) * 2 > takings(:coy)
}

// What the next merchants ask for delivery tonight, after a bid of this share of its tag.
fn delivery_prices(percent: Int?) -> List<Int> {
  List.filled_by(stalls, seed => {
    var first = Bargain(Market(u64(seed)))
    if percent is some(share) {
      price =
        first.market.stall.tag(:piece) * 65 / 100 + first.market.stall.tag(:tonight) * share / 100
      _ = first.play(:offer(offer(price, [:tonight])))
    }

    var next = Bargain(Market(u64(seed + 1)), first.gossip())
    half_the_tags = next.market.stall.tags(Terms { delivery: :tonight }).ceil_div(2)
    expect next.play(:offer(offer(half_the_tags, [:tonight]))) is :countered(_)
    next.seller.quote.price
  })
}

test "bidding keenly for delivery makes it dearer at the next stall" {
  keen = delivery_prices(160).sum()
  expect keen >= delivery_prices(none).sum() + 2 * stalls
  expect keen >= delivery_prices(0).sum() + stalls
}
