import ./missed
import ./deal { Terms }

test "a seed always sets up the same market" (seed: u64) { expect Market(seed) == Market(seed) }

test "the stall has the teapot and four other goods" (seed: u64) {
  names = Market(seed).stall.goods.map(good => good.name)
  expect names[1] == "teapot"
  expect Set.of(names).size == 5
}

test "she only feigns attachment to junk" (seed: u64) {
  market = Market(seed)
  junk = market.character.feigned else return
  expect market.character.values.value(junk) * 3 < market.stall.tag(junk)
}

test "every market has a deal that beats walking away" {
  market = Market(u64(each(0..300)))
  expect not missed.worth_showing(market.stakes(), none, Terms {}).is_empty()
}

test "Saturday never costs her more than tonight, nor half more than later" {
  expect Market(45).character.values.by_feature == [57, 18, 52, 3, 4, 1, 1, 7, 13]   // not 3, 1
  expect Market(50).character.values.by_feature == [63, 6, 26, 11, 20, 9, 17, 2, 2]  // not 4, 2
}

fn percent_of(markets: [Market], holds: fn(Character) -> Bool) -> Int {
  markets.count(market => holds(market.character)) * 100 / markets.size
}

test "bluffs, true clues and call-backs come at the odds that the notes give" {
  markets = List.filled_by(4000, seed => Market(u64(seed)))
  expect 64 <= percent_of(markets, her => her.feigned is not none) <= 69
  expect 82 <= percent_of(markets.filter(each => each.stall.is_quiet), her => her.chases) <= 87
  expect 22 <= percent_of(markets.filter(each => not each.stall.is_quiet), her => her.chases) <= 27
  for extra in deal.extras {
    dear = markets.filter(market => market.character.shown_care(extra) == :great)
    expect 77 <= percent_of(dear, her => her.looks_neglected(extra) == (her.feigned == extra)) <= 82
  }
}
