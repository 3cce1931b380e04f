// Draws policies and actions at random. Prices are a few cents and times are whole hours, so that
// they often land exactly on a limit.
import random { Rng }
import ../actions { Action, Seen }
import ../helpers {
  accept, back_out, buy, cancel, counter, decline, delist, keep, list, offer, pay, relist, reprice,
  reschedule, revise, saw, withdraw,
}
import ../policy { LowballLimit, Policy }
import ../terms { GarmentId, Money, OfferId, Person, Price }
import ./model { Model }

pub const people: List<Person> = ["sam", "ann", "bob"]
pub const max_cents = 8

pub fn cents(count: Int) -> Price { Money.units(count) }

fn pick<T: Copy + Owned>(edit rng: Rng, choices: [T]) -> T { choices[rng.below(choices.size)] }

pub fn random_policy(edit rng: Rng) -> Policy {
  Policy {
    buyer_offer_lifetime: (1 + rng.below(6)) * 1h,
    seller_offer_lifetime: (1 + rng.below(6)) * 1h,
    payment_window: (1 + rng.below(3)) * 1h,
    floor_price: cents(1 + rng.below(3)),
    floor_percent: pick(edit rng, [0, 25, 33, 50, 100]),
    lowballs: LowballLimit {
      below_percent: pick(edit rng, [0, 50, 75, 100]),
      max_bids: rng.below(4),
      window: (1 + rng.below(6)) * 1h,
    },
    cancel_window: if rng.below(4) == 0 { none } else { (1 + rng.below(3)) * 1h },
  }
}

// These favor recent garments and offers, which are the likeliest to still be in play.
fn random_garment(edit rng: Rng, model: Model) -> GarmentId {
  GarmentId("g{model.items.size - 1 - rng.below(4)}")
}

// Up to four garments, in any order, which may repeat.
fn random_goods(edit rng: Rng, model: Model) -> List<GarmentId> {
  count = pick(edit rng, [0, 1, 1, 1, 1, 1, 1, 2, 2, 2, 2, 3, 3, 3, 3, 4])
  List.filled_by(count, _ => random_garment(edit rng, model))
}

// Usually nothing. Otherwise it's mostly of these goods, as they were first listed.
fn random_seen(edit rng: Rng, model: Model, goods: [GarmentId]) -> List<Seen> {
  List.filled_by(pick(edit rng, [0, 0, 0, 0, 0, 1, 1, 2]), _ => {
    is_stray = goods.is_empty() or rng.below(8) == 0
    garment = if is_stray { random_garment(edit rng, model) } else { pick(edit rng, goods) }
    match rng.below(8) {
      0 => saw(garment, size: "L")
      1 => saw(garment, condition: "worn")
      else => saw(garment)
    }
  })
}

fn random_action(edit rng: Rng, model: Model) -> Action {
  listed = model.items.size
  garment = random_garment(edit rng, model)
  goods = random_goods(edit rng, model)
  seen = random_seen(edit rng, model, goods)
  price = cents(1 + rng.below(max_cents))
  total = cents(1 + rng.below(max_cents * max(goods.size, 1)))
  recent = OfferId("o{model.offers.size - 1 - rng.below(3)}")
  id = if rng.below(20) == 0 { recent } else { OfferId("o{model.offers.size}") }
  match rng.below(50) {
    0 => list(garment, price)
    1..=2 => list(GarmentId("g{listed}"), cents(max_cents - rng.below(3)))
    3..=4 => reprice(garment, price)
    5 => revise(garment, size: pick(edit rng, ["M", "L"]))
    6 => revise(garment, condition: pick(edit rng, ["good", "worn"]))
    7 => delist(garment)
    8..=11 => accept(recent)
    12 => decline(recent)
    13 => withdraw(recent)
    14..=15 => buy(id, goods, total, seen)
    16..=17 => pay(model.offers.last_where(each => each.fate is :agreed(_))?.id else recent)
    18..=32 => counter(id, recent, price)
    else => offer(id, goods, total, seen)
  }
}

// Haggling alone strikes too few deals for a paid one to be cancelled, so this buys outright too.
fn random_deal_action(edit rng: Rng, model: Model) -> Action {
  deal = model.offers.last_where(each => each.fate is :agreed(_) | :paid(_))?.id else "o0"
  any_offer = OfferId("o{rng.below(model.offers.size + 1)}")
  id = if rng.below(8) == 0 { any_offer } else { deal }
  garment = random_garment(edit rng, model)
  match rng.below(18) {
    0 => list(GarmentId("g{model.items.size}"), cents(max_cents))
    1..=3 => {
      asking = model.items.first_where(item => item.id == garment)?.cents else max_cents
      buy(OfferId("o{model.offers.size}"), [garment], cents(asking))
    }
    4..=6 => pay(id)
    7..=11 => cancel(id)
    12 => keep(id)
    13 => back_out(id)
    14..=15 => reschedule(id, model.now + (rng.below(8) - 1) * 1h)
    else => relist(garment)
  }
}

// This favors someone who's allowed to, or few negotiations would get as far as payment.
fn random_person(edit rng: Rng, model: Model, action: Action) -> Person {
  if action is :list(_) and rng.below(4) > 0 { return people[0] }
  allowed = people.filter(person => model.allows(person, action))
  if allowed.is_empty() or rng.below(2) == 0 {
    pick(edit rng, people)
  } else {
    pick(edit rng, allowed)
  }
}

// How often a whole run is to draw an action on a deal, in place of plain haggling.
pub fn random_deal_percent(edit rng: Rng) -> Int { pick(edit rng, [0, 10, 50]) }

// How long passes before the next turn, which is usually no time.
pub fn random_pause(edit rng: Rng) -> Duration {
  if rng.below(12) == 0 { pick(edit rng, [1, 1, 2, 2, 4]) * 1h } else { 0s }
}

// Who acts next, and how. Sam starts by listing three garments.
pub fn random_turn(edit rng: Rng, model: Model, deal_percent: Int) -> (Person, Action) {
  listed = model.items.size
  if listed < 3 {
    return (people[0], list(GarmentId("g{listed}"), cents(max_cents)))
  }

  action = if rng.below(100) < deal_percent {
    random_deal_action(edit rng, model)
  } else {
    random_action(edit rng, model)
  }

  (random_person(edit rng, model, action), action)
}
