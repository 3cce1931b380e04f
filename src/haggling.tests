// Has three people haggle at random, in the real market and in the model. Prices are a few cents
// and times are whole hours, so that they often land exactly on a limit.
import random { Rng }
import ./actions { Action, Seen }
import ./board { board_lines }
import ./helpers {
  accept, back_out, buy, cancel, counter, decline, delist, hour, keep, list, offer, pay, relist,
  reprice, reschedule, revise, saw, withdraw,
}
import ./market { Market, Move }
import ./model { Model, Proposal }
import ./policy { LowballLimit, Policy }
import ./terms { GarmentId, Money, Notice, OfferId, Person, Price, Request, Status }
import ./wording { time_text }

pub const people: List<Person> = ["sam", "ann", "bob"]
const max_cents = 8

fn cents(count: Int) -> Price { Money.units(count) }

fn pick<T: Copy + Owned>(edit rng: Rng, choices: [T]) -> T { choices[rng.below(choices.size)] }

fn random_policy(edit rng: Rng) -> Policy {
  Policy {
    buyer_offer_lifetime: (1 + rng.below(6)) * 1h,
    seller_offer_lifetime: (1 + rng.below(6)) * 1h,
    payment_window: (1 + rng.below(3)) * 1h,
    floor_price: cents(1 + rng.below(3)),
    floor_percent: pick(edit rng, [0, 25, 33, 50, 100]),
    lowballs: LowballLimit {
      below_percent: pick(edit rng, [0, 50, 75, 100]),
      max_bids: rng.below(4),
      window: (1 + rng.below(6)) * 1h,
    },
    cancel_window: if rng.below(4) == 0 { none } else { (1 + rng.below(3)) * 1h },
  }
}

// These favor recent garments and offers, which are the likeliest to still be in play.
fn random_garment(edit rng: Rng, model: Model) -> GarmentId {
  GarmentId("g{model.items.size - 1 - rng.below(4)}")
}

// Up to four garments, in any order, which may repeat.
fn random_goods(edit rng: Rng, model: Model) -> List<GarmentId> {
  count = pick(edit rng, [0, 1, 1, 1, 1, 1, 1, 2, 2, 2, 2, 3, 3, 3, 3, 4])
  List.filled_by(count, _ => random_garment(edit rng, model))
}

// Usually nothing. Otherwise it's mostly of these goods, as they were first listed.
fn random_seen(edit rng: Rng, model: Model, goods: [GarmentId]) -> List<Seen> {
  List.filled_by(pick(edit rng, [0, 0, 0, 0, 0, 1, 1, 2]), _ => {
    is_stray = goods.is_empty() or rng.below(8) == 0
    garment = if is_stray { random_garment(edit rng, model) } else { pick(edit rng, goods) }
    match rng.below(8) {
      0 => saw(garment, size: "L")
      1 => saw(garment, condition: "worn")
      else => saw(garment)
    }
  })
}

fn random_action(edit rng: Rng, model: Model) -> Action {
  listed = model.items.size
  garment = random_garment(edit rng, model)
  goods = random_goods(edit rng, model)
  seen = random_seen(edit rng, model, goods)
  price = cents(1 + rng.below(max_cents))
  total = cents(1 + rng.below(max_cents * max(goods.size, 1)))
  recent = OfferId("o{model.offers.size - 1 - rng.below(3)}")
  id = if rng.below(20) == 0 { recent } else { OfferId("o{model.offers.size}") }
  match rng.below(50) {
    0 => list(garment, price)
    1..=2 => list(GarmentId("g{listed}"), cents(max_cents - rng.below(3)))
    3..=4 => reprice(garment, price)
    5 => revise(garment, size: pick(edit rng, ["M", "L"]))
    6 => revise(garment, condition: pick(edit rng, ["good", "worn"]))
    7 => delist(garment)
    8..=11 => accept(recent)
    12 => decline(recent)
    13 => withdraw(recent)
    14..=15 => buy(id, goods, total, seen)
    16..=17 => pay(model.offers.last_where(each => each.fate is :agreed(_))?.id else recent)
    18..=32 => counter(id, recent, price)
    else => offer(id, goods, total, seen)
  }
}

// Haggling alone strikes too few deals for a paid one to be cancelled, so this buys outright too.
fn random_deal_action(edit rng: Rng, model: Model) -> Action {
  deal = model.offers.last_where(each => each.fate is :agreed(_) | :paid(_))?.id else "o0"
  any_offer = OfferId("o{rng.below(model.offers.size + 1)}")
  id = if rng.below(8) == 0 { any_offer } else { deal }
  garment = random_garment(edit rng, model)
  match rng.below(18) {
    0 => list(GarmentId("g{model.items.size}"), cents(max_cents))
    1..=3 => {
      asking = model.items.first_where(item => item.id == garment)?.cents else max_cents
      buy(OfferId("o{model.offers.size}"), [garment], cents(asking))
    }
    4..=6 => pay(id)
    7..=11 => cancel(id)
    12 => keep(id)
    13 => back_out(id)
    14..=15 => reschedule(id, model.now + (rng.below(8) - 1) * 1h)
    else => relist(garment)
  }
}

// This favors someone who's allowed to, or few negotiations would get as far as payment.
fn random_person(edit rng: Rng, model: Model, action: Action) -> Person {
  if action is :list(_) and rng.below(4) > 0 { return people[0] }
  allowed = people.filter(person => model.allows(person, action))
  if allowed.is_empty() or rng.below(2) == 0 {
    pick(edit rng, people)
  } else {
    pick(edit rng, allowed)
  }
}

// What the notices so far have said of an offer.
pub data Report { status: Status, request: Request? = none }

// Each notice has to be news, of either a status or a request.
fn report_after(was: Report?, notice: Notice) -> Report {
  news = notice.request else {
    expect was?.status != notice.status
    return Report { status: notice.status }
  }

  expect was?.status == notice.status and (was?.request is none) == (news is :made(_))
  Report { status: notice.status, request: if news is :made(request) { request } else { none } }
}

fn add_reports(edit reported: Map<OfferId, Report>, notices: [Notice]) {
  for notice in notices {
    reported[notice.offer] = report_after(reported.get(notice.offer), notice)
  }
}

// Calls `check` after each step, with what the notices so far have reported.
pub fn haggle(seed: Int, steps: Int, check: fn(Market, Model, Map<OfferId, Report>)) {
  var rng = random.new(seed)
  policy = random_policy(edit rng)
  deal_percent = pick(edit rng, [0, 10, 50])
  var market = Market.new(policy, hour(0)), model = Model { policy, now: hour(0) }
  var reported = Map<OfferId, Report>()
  for step in 0..steps {
    if rng.below(12) == 0 { model.now += pick(edit rng, [1, 1, 2, 2, 4]) * 1h }
    notices = market.advance(model.now)
    expect notices.map(notice => (notice.at, notice.offer)).is_sorted()
    for notice in notices {
      deadline = model.deadline(notice.offer)
      if notice.request is none {
        expect deadline == notice.at
      } else {
        expect reported[notice.offer].request?.expires == notice.at and deadline != notice.at
      }
    }

    add_reports(edit reported, notices)
    action = if step < 3 {
      list(GarmentId("g{step}"), cents(max_cents))
    } else if rng.below(100) < deal_percent {
      random_deal_action(edit rng, model)
    } else {
      random_action(edit rng, model)
    }

    person = if step < 3 { people[0] } else { random_person(edit rng, model, action) }
    if model.allows(person, action) {
      caused = market.act(person, action)
      expect caused.all(notice => notice.at == model.now)
      if action is :reschedule(change) {
        // Unlike other notices, this one may repeat a status, and doesn't end a request.
        status = Status.accepted(change.due)
        expect caused == [Notice { at: model.now, offer: change.offer, status }]
        reported[change.offer].status = status
      } else {
        add_reports(edit reported, caused)
      }

      model.apply(person, action)
    } else {
      expect market.act(person, action) fails _
    }

    check(market, model, reported)
  }
}

fn expect_same_state(market: Market, model: Model, reported: Map<OfferId, Report>) {
  expect market.book.offers.keys() == model.offers.map(each => each.id)
  for expected in model.offers {
    actual = market.book.offers[expected.id]
    terms = actual.terms
    expect (terms.maker(), terms.recipient()) == (expected.from, expected.to)
    expect terms.price.units == expected.cents
    expect terms.topic.garments == expected.garments.keys().sorted()
    expect (actual.status is :live) == model.is_open(expected)
    expect (actual.status is :accepted(_)) == model.is_owed(expected)
    expect (actual.status is :paid) == (expected.fate is :paid(_))
    expect (actual.status is :cancelled(_)) == (expected.fate is :cancelled(_))
    if actual.status is :cancelled(refund) {
      expect expected.fate == :cancelled(refund?.units else 0)
    }

    expect actual.request.map(request => (terms.topic.person(request.side), request.expires))
      == model.live_plea(expected).map(plea => (plea.from, plea.until))
    expect reported.get(expected.id) == Report { status: actual.status, request: actual.request }
  }

  expect market.book.listings.keys() == model.items.map(item => item.id)
  for item in model.items {
    listing = market.book.listings[item.id]
    expect (listing.availability is :for_sale) == model.is_on_sale(item.id)
    expect (listing.availability is :delisted) == not item.is_listed
    expect (listing.availability is :paused) == model.is_paused(item.id)
    expect listing.price.units == item.cents
    expect (listing.description.size, listing.description.condition) == (item.size, item.condition)
  }
}

test "the market and its notices agree with the model" (seed: Int) {
  haggle(seed, 300, expect_same_state)
}

// The lines in one of the board's sections, without their indent.
fn section(board: [Text], title: Str) -> List<Text> {
  start = board.find_where(line => line == title) else return []
  rest = board[start + 1..]
  lines = rest[..rest.find_where(line => line.is_empty()) else rest.size]
  lines.map(line => Text(line.trim()))
}

fn live_line(model: Model, made: Proposal) -> Text {
  verb = if made.from == made.buyer { "offers" } else { "asks" }
  deadline = model.deadline(made.id) else panic("it's unanswered")
  until = time_text(deadline)
  "{made.id}: {made.from} {verb} {made.to} {cents(made.cents)} for {goods_of(made)}, until {until}"
}

fn deal_line(model: Model, made: Proposal) -> Text {
  seller = if made.from == made.buyer { made.to } else { made.from }
  var state: Text = match model.deadline(made.id) {
    some(due) => "accepted, to be paid before {time_text(due)}"
    none => "paid"
  }

  if model.live_plea(made) is some(plea) {
    side = if plea.from == seller { "seller" } else { "buyer" }
    state.add(", and the {side} asks to cancel until {time_text(plea.until)}")
  }

  "{made.id}: {made.buyer} buys {goods_of(made)} from {seller} for {cents(made.cents)}, {state}"
}

fn goods_of(made: Proposal) -> Text {
  made.garments.keys().sorted().map(garment => Text(garment)).join(" + ")
}

test "the board has just the model's live offers and deals, and everyone's moves" (seed: Int) {
  haggle(seed, 150, (market, model, _) => {
    board = board_lines(market)
    live = model.offers.filter(made => model.is_open(made))
    deals = model.offers.filter(made => model.is_owed(made) or made.fate is :paid(_))
    expect section(board, "Live offers") == live.map(made => live_line(model, made))
    expect section(board, "Deals") == deals.map(made => deal_line(model, made))
    for person in people {
      expect section(board, "{person} may") == market.moves(person).map(move => "{move}")
    }
  })
}

fn covers(move: Move, action: Action) -> Bool {
  match (move, action) {
    (:edit_listing(garment), :reprice(change)) => garment == change.garment
    (:edit_listing(garment), :revise(change)) => garment == change.garment
    (:edit_listing(garment), :delist(change)) => garment == change.garment
    (:relist(garment), :relist(item)) => garment == item.garment
    (:offer(garments, range), :offer(bid)) =>
      garments == bid.garments.sorted() and range.low <= bid.price <= range.high
    (:buy(garments, price), :buy(bid)) => garments == bid.garments.sorted() and price == bid.price
    (:counter(id, range), :counter(reply)) =>
      id == reply.offer and range.low <= reply.price <= range.high
    (:accept(id), :accept(reply)) => id == reply.offer
    (:decline(id), :decline(reply)) => id == reply.offer
    (:withdraw(id), :withdraw(reply)) => id == reply.offer
    (:reschedule(id, earliest), :reschedule(change)) =>
      id == change.offer and change.due >= earliest
    (:pay(id), :pay(reply)) => id == reply.offer
    (:ask_to_cancel(id) | :agree_to_cancel(id), :cancel(reply)) => id == reply.offer
    (:keep(id), :keep(reply)) => id == reply.offer
    (:back_out(id), :back_out(reply)) => id == reply.offer
    else => false
  }
}

// Each of these actions is shown once if the model allows it, and otherwise not at all.
fn expect_shown(moves: [Move], model: Model, person: Person, actions: [Action]) {
  for action in actions {
    expected = if model.allows(person, action) { 1 } else { 0 }
    expect moves.count(move => covers(move, action)) == expected
  }
}

fn expect_legal_moves(market: Market, model: Model, person: Person) {
  moves = market.moves(person)
  prices = List.filled_by(4 * max_cents + 1, index => cents(index + 1))
  times = List.filled_by(9, index => model.now + (index - 1) * 1h)
  for made in model.offers {
    id = made.id
    expect_shown(moves, model, person, [accept(id), decline(id), withdraw(id), pay(id)])
    expect_shown(moves, model, person, [cancel(id), keep(id), back_out(id)])
    expect_shown(moves, model, person, times.map(due => reschedule(id, due)))
    expect not moves.has(
      if model.live_plea(made) is none { :agree_to_cancel(id) } else { :ask_to_cancel(id) }
    )
    expect_shown(moves, model, person, prices.map(price => counter("new", id, price)))
  }

  for item in model.items {
    expect_shown(moves, model, person, [reprice(item.id, 1), revise(item.id), delist(item.id)])
    expect_shown(moves, model, person, [relist(item.id)])
  }

  for goods in goods_to_try(model) {
    bids = prices.map(price => offer("new", goods, price))
      + prices.map(price => buy("new", goods, price))
    expect_shown(market.moves_on_goods(person, goods), model, person, bids)
    if model.offers.any(made => made.buyer == person and made.garments == Set.of(goods)) {
      expect_shown(moves, model, person, bids)
    }
  }
}

// Each garment and pair, and all that has been haggled over, as it was and with a garment repeated.
fn goods_to_try(model: Model) -> Set<List<GarmentId>> {
  var all = Set<List<GarmentId>>()
  for item in model.items {
    for other in model.items {
      all.add(if other == item { [item.id] } else { [item.id, other.id] })
    }
  }

  for made in model.offers {
    goods = made.garments.keys()
    all.add(goods)
    for repeated in goods { all.add(goods + [repeated]) }
  }

  all
}

test "a person is shown every move that the model allows them, and no other" (seed: Int) {
  var steps_taken = 0
  haggle(seed, 100, (market, model, _) => {
    steps_taken += 1
    if steps_taken % 25 == 0 {
      for person in people { expect_legal_moves(market, model, person) }
    }
  })
}

test "moves come in order of listing, and then of when their haggling first began" (seed: Int) {
  haggle(seed, 300, (market, model, _) => {
    for person in people {
      var expected = List<Move>()
      for item in model.items.filter(item => item.seller == person) {
        if model.allows(person, delist(item.id)) { expected.push(:edit_listing(item.id)) }
        if model.allows(person, relist(item.id)) { expected.push(:relist(item.id)) }
      }

      var latest = Map<(Person, List<GarmentId>), OfferId>()
      for made in model.offers.filter(made => person == made.from or person == made.to) {
        latest[(made.buyer, made.garments.keys().sorted())] = made.id
      }

      for (_, goods), id in latest {
        expected += market.moves_on_offer(person, id) + market.moves_on_goods(person, goods)
      }

      expect market.moves(person) == expected
    }
  })
}

test "random haggling reaches every status, and bundles of more than two" {
  var seen = Set<Text>(), largest_bundle = 0
  for seed in 0..30 {
    haggle(seed, 300, (_, model, reported) => {
      largest_bundle = max(largest_bundle, model.offers.last()?.garments.size else 0)
      for _, report in reported {
        seen.add(match report.status {
          :countered(_) => "countered"
          :accepted(_) => "accepted"
          :voided(_, cause) => cause.name
          :cancelled(some(_)) => "refunded"
          else => "{report.status}"
        })
      }
    })
  }

  expect seen.size == 16  // Being voided has four causes, and backing out and cancelling two kinds.
  expect largest_bundle >= 3
}

test "random haggling puts off deals, both with a request to cancel and without" {
  var seen = Set<Bool>()
  for seed in 0..30 {
    haggle(seed, 300, (_, model, _) => {
      for deal in model.offers {
        if deal.fate is :agreed(due) and due > model.now + model.policy.payment_window {
          seen.add(model.live_plea(deal) is none)
        }
      }
    })
  }

  expect seen.size == 2
}
