import ./fixtures { offer, sample }

fn guess_after(offers: [Deal], feature: Feature) -> Int {
  var belief = Belief(), previous: Deal? = none
  for each in offers {
    belief.hear_offer(sample.stall, previous, each)
    previous = each
  }

  belief.guess(sample.stall).value(feature)
}

test "she starts from the average buyer" {
  expect guess_after([], :piece) == 107 and guess_after([], :teapot) == 28
}

test "offering the tag for a thing shows interest, and giving it up shows less" {
  feature = each(Feature.all[1..])
  asked = [offer(65), offer(75 + sample.stall.tag(feature), [feature])]
  expect guess_after(asked, feature) > guess_after([offer(65), offer(75)], feature)
  expect guess_after(asked + [offer(80)], feature) < guess_after(asked, feature)
}

test "the more the buyer pays to add a thing, the more she thinks they want it" {
  coy = guess_after([offer(65), offer(75, [:teapot])], :teapot)
  eager = guess_after([offer(65), offer(115, [:teapot])], :teapot)
  expect eager >= coy + 10
}

test "large concessions show a buyer who wants the piece" {
  expect guess_after([offer(60), offer(80), offer(95)], :piece)
    > guess_after([offer(60), offer(65), offer(69)], :piece) + 10
}

test "the wildest offers leave her with a sane guess" {
  offers = List.filled_by(10, turn => offer(turn % 2 * deal.max_price, [:teapot]))
  expect 9 <= guess_after(offers, :teapot) <= 48
}
