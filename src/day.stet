// A day at the market: three bargains in a row for the same buyer, who has one purse for them all.
import ./bargain { Bargain }
import ./deal { Dollars, Feature }
import ./funds { Funds, bill }
import ./game { Game }
import ./market { Market, Stall }
import ./narration
import ./page { Page }
import ./reckoning

const stall_count = 3
const morning_funds = Funds { purse: 250, credit: 150 }

pub type Day {
  first_stall: u64,
  stall_number: u64,
  pub readonly game: Game,
  finished: List<Bargain> = [],
  funds: Funds = morning_funds,
}
  // The purse and the credit fall by exactly the deals that were struck.
  claim @funds.purse == 250 - @finished.sum(each => bill(each.deal()).paid)
  claim @funds.credit == 150 - @finished.sum(each => bill(each.deal()).owed)

  // What's left is what the buyer has at the open stall.
  claim @game.is_over() or @game.bargain.market.buyer.funds == @funds

pub fn Day.new(seed: u64) -> Day {
  claim not result.is_over() and result.finished.is_empty()

  Day { first_stall: seed, stall_number: seed, game: Game(market_at(seed, [], morning_funds)) }
}

// If there's a next stall, it opens as soon as a bargain ends.
pub fn Day.is_over(self) -> Bool { @game.is_over() }

pub fn Day.opening(self) -> Text {
  var out = Page()
  narration.day_heading(edit out, @first_stall, @finished.size + 1, stall_count)
  out.text + @game.opening(is_first: @finished.is_empty())
}

pub fn Day.respond(edit self, line: Str) -> Text {
  require not @is_over()

  // The line is played once, and a bargain that it ends is counted once.
  claim Game.respond.calls.size == 1
  claim every Game.respond(played, _) returned _ {
    if played.is_over() {
      identical(@finished, old @finished + [played.bargain])
    } else {
      identical(self, Day { ..old self, game: played })
    }
  }

  reply = @game.respond(line)
  if @game.is_over() { reply + @move_on() } else { reply }
}

// Ends the day when there's no more input.
pub fn Day.abandon(edit self) -> Text {
  require not @is_over()
  claim @is_over() and @funds == old @funds

  reply = @game.abandon()
  reply + @move_on()
}

// Settles the bargain that has just ended, and then opens the next stall or ends the day.
fn Day.move_on(edit self) -> Text {
  proved require @game.is_over() and @game.bargain.market.buyer.funds == @funds

  // The next merchant is her stall's own, and all that she knows of the buyer is the gossip.
  claim if not @is_over() {
    identical(
      @game.bargain.seller,
      Bargain(Market(@stall_number), (old @game).bargain.gossip()).seller,
    )
  }

  @funds = @funds.after(@game.bargain.deal())
  @finished.push(@game.bargain)
  if @game.has_quit or @finished.size == stall_count { return "\n{reckoning.tell(@finished)}" }

  @stall_number = next_stall(@stall_number, @finished)
  @game = Game(market_at(@stall_number, @finished, @funds), @game.bargain.gossip())
  "\n{@opening()}"
}

fn next_stall(last: u64, earlier: [Bargain]) -> u64 {
  claim every each in earlier {
    Market(result).stall.merchant_name != each.market.stall.merchant_name
      and Market(result).stall.goods[0].name != each.market.stall.goods[0].name
  }

  var number = last +% 1
  while not is_new(Market(number).stall, earlier) { number = number +% 1 }
  number
}

fn is_new(stall: Stall, earlier: [Bargain]) -> Bool {
  earlier.all(each => {
    seen = each.market.stall
    stall.merchant_name != seen.merchant_name and stall.name(:piece) != seen.name(:piece)
  })
}

// The numbered stall, as it is for a buyer who comes from these bargains.
fn market_at(number: u64, earlier: [Bargain], funds: Funds) -> Market {
  var setup = Market(number)
  setup.buyer.funds = funds
  for feature in Feature.all {
    known = earlier.filter_map(each => worth_after(each, setup.stall.name(feature)))
    if known.last() is some(worth) { setup.buyer.values.by_feature[Int(feature)] = worth }
  }

  setup
}

// What a thing is worth to the buyer after this bargain, or none if it wasn't shown there.
fn worth_after(bargain: Bargain, name: Str) -> Dollars? {
  stall = bargain.market.stall
  feature = try stall.feature_named(name)
  is_bought = bargain.deal() is some(struck) and stall.goods_in(struck.terms).has(name)
  if is_bought { 0 } else { bargain.market.buyer.values.value(feature) }
}
