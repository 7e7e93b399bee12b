import ./fixtures { offer, sample }

fn guess_after(offers: [Deal], feature: Feature) -> Int {
  var belief = Belief(), previous: Deal? = none
  for each in offers {
    belief.hear_offer(sample.stall, previous, each)
    previous = each
  }

  belief.guess(sample.stall).value(feature)
}

test "she starts from the average buyer" {
  expect guess_after([], :piece) == 107 and guess_after([], :teapot) == 28
}

test "offering the tag for a thing shows interest, and giving it up shows less" {
  feature = each(Feature.all[1..])
  asked = [offer(65), offer(75 + sample.stall.tag(feature), [feature])]
  expect guess_after(asked, feature) > guess_after([offer(65), offer(75)], feature)
  expect guess_after(asked + [offer(80)], feature) < guess_after(asked, feature)
}

test "the more the buyer pays to add a thing, the more she thinks they want it" {
  coy = guess_after([offer(65), offer(75, [:teapot])], :teapot)
  eager = guess_after([offer(65), offer(115, [:teapot])], :teapot)
  expect eager >= coy + 10
}

test "large concessions show a buyer who wants the piece" {
  expect guess_after([offer(60), offer(80), offer(95)], :piece)
    > guess_after([offer(60), offer(65), offer(69)], :piece) + 10
}

test "the wildest offers leave her with a sane guess" {
  offers = List.filled_by(10, turn => offer(turn % 2 * deal.max_price, [:teapot]))
  expect 9 <= guess_after(offers, :teapot) <= 48
}

test "with nothing heard, the gossip is just what she'd believe alone" {
  expect Belief().passed_on([]) == Belief()
}

fn keen_on_everything() -> Belief {
  var belief = Belief()
  belief.hear_offer(sample.stall, none, offer(200, [:teapot, :second_extra, :tonight, :later]))
  belief
}

test "gossip keeps her guesses at the teapot, delivery and payment, and forgets the rest" {
  feature = each(Feature.all)
  learned = keen_on_everything().guess(sample.stall).value(feature)
  fresh = guess_after([], feature)
  expect learned != fresh
  expect keen_on_everything().passed_on([]).guess(sample.stall).value(feature)
    == if feature.topic is :teapot | :delivery | :payment { learned } else { fresh }
}

test "a good that was bought is guessed at $0, and asking for it tells her nothing" {
  good = each(Feature.teapot, Feature.third_extra)
  var asking = keen_on_everything().passed_on(["teapot"]).passed_on(["owl"])
  var silent = copy asking
  asking.hear_question(sample.stall, good)
  asking.hear_offer(sample.stall, none, offer(120, [good]))
  silent.hear_offer(sample.stall, none, offer(120))
  expect asking == silent
  expect asking.guess(sample.stall).value(good) == 0
}
