// Has three people haggle at random, in the real market and in the model, which have to allow just
// the same actions. The tests in this folder each check something more after every step.
import random
import ../helpers { hour }
import ../market { Market }
import ./drawing { random_deal_percent, random_pause, random_policy, random_turn }
import ./model { Model }
import ./reports { Reports }

// Calls `check` after each step, with what the notices so far have reported.
pub fn haggle(seed: Int, steps: Int, check: fn(Market, Model, Reports)) {
  var rng = random.new(seed)
  policy = random_policy(edit rng)
  deal_percent = random_deal_percent(edit rng)
  var market = Market.new(policy, hour(0)), model = Model { policy, now: hour(0) }
  var reported = Reports {}
  for _ in 0..steps {
    model.now += random_pause(edit rng)
    reported.add_lapses(market.advance(model.now), model)
    (person, action) = random_turn(edit rng, model, deal_percent)
    if model.allows(person, action) {
      reported.add_effects(market.act(person, action), action, model.now)
      model.apply(person, action)
    } else {
      expect market.act(person, action) fails _
    }

    check(market, model, reported)
  }
}
