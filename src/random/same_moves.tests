// Compares each person's moves with what the model allows, and checks their order and their cost.
import ../actions { Action }
import ../helpers {
  accept, back_out, buy, cancel, counter, decline, delist, keep, offer, pay, relist, reprice,
  reschedule, revise, withdraw,
}
import ../market { Market, Move, dealings_of }
import ../terms { GarmentId, OfferId, Person }
import ./drawing { cents, max_cents, people }
import ./haggling { haggle }
import ./model { Model, Proposal }

fn covers(move: Move, action: Action) -> Bool {
  match (move, action) {
    (:edit_listing(garment), :reprice(change)) => garment == change.garment
    (:edit_listing(garment), :revise(change)) => garment == change.garment
    (:edit_listing(garment), :delist(change)) => garment == change.garment
    (:relist(garment), :relist(item)) => garment == item.garment
    (:offer(garments, range), :offer(bid)) =>
      garments == bid.garments.sorted() and range.low <= bid.price <= range.high
    (:buy(garments, price), :buy(bid)) => garments == bid.garments.sorted() and price == bid.price
    (:counter(id, range), :counter(reply)) =>
      id == reply.offer and range.low <= reply.price <= range.high
    (:accept(id), :accept(reply)) => id == reply.offer
    (:decline(id), :decline(reply)) => id == reply.offer
    (:withdraw(id), :withdraw(reply)) => id == reply.offer
    (:reschedule(id, earliest), :reschedule(change)) =>
      id == change.offer and change.due >= earliest
    (:pay(id), :pay(reply)) => id == reply.offer
    (:ask_to_cancel(id) | :agree_to_cancel(id), :cancel(reply)) => id == reply.offer
    (:keep(id), :keep(reply)) => id == reply.offer
    (:back_out(id), :back_out(reply)) => id == reply.offer
    else => false
  }
}

// Each of these actions is shown once if the model allows it, and otherwise not at all.
fn expect_shown(moves: [Move], model: Model, person: Person, actions: [Action]) {
  for action in actions {
    expected = if model.allows(person, action) { 1 } else { 0 }
    expect moves.count(move => covers(move, action)) == expected
  }
}

fn expect_legal_moves(market: Market, model: Model, person: Person) {
  moves = market.moves(person)
  prices = List.filled_by(4 * max_cents + 1, index => cents(index + 1))
  times = List.filled_by(9, index => model.now + (index - 1) * 1h)
  for made in model.offers {
    id = made.id
    expect_shown(moves, model, person, [accept(id), decline(id), withdraw(id), pay(id)])
    expect_shown(moves, model, person, [cancel(id), keep(id), back_out(id)])
    expect_shown(moves, model, person, times.map(due => reschedule(id, due)))
    expect not moves.has(
      if model.live_plea(made) is none { :agree_to_cancel(id) } else { :ask_to_cancel(id) }
    )
    expect_shown(moves, model, person, prices.map(price => counter("new", id, price)))
  }

  for item in model.items {
    expect_shown(moves, model, person, [reprice(item.id, 1), revise(item.id), delist(item.id)])
    expect_shown(moves, model, person, [relist(item.id)])
  }

  for goods in goods_to_try(model) {
    bids = prices.map(price => offer("new", goods, price))
      + prices.map(price => buy("new", goods, price))
    expect_shown(market.moves_on_goods(person, goods), model, person, bids)
    if model.offers.any(made => made.buyer == person and made.garments == Set.of(goods)) {
      expect_shown(moves, model, person, bids)
    }
  }
}

// Each garment and pair, and all that has been haggled over, as it was and with a garment repeated.
fn goods_to_try(model: Model) -> Set<List<GarmentId>> {
  var all = Set<List<GarmentId>>()
  for item in model.items {
    for other in model.items {
      all.add(if other == item { [item.id] } else { [item.id, other.id] })
    }
  }

  for made in model.offers {
    goods = made.garments.keys()
    all.add(goods)
    for repeated in goods { all.add(goods + [repeated]) }
  }

  all
}

test "a person is shown every move that the model allows them, and no other" (seed: Int) {
  var steps_taken = 0
  haggle(seed, 100, (market, model, _) => {
    steps_taken += 1
    if steps_taken % 25 == 0 {
      for person in people { expect_legal_moves(market, model, person) }
    }
  })
}

test "moves come in order of listing, and then of when their haggling first began" (seed: Int) {
  haggle(seed, 300, (market, model, _) => {
    for person in people {
      var expected = List<Move>()
      for item in model.items.filter(item => item.seller == person) {
        if model.allows(person, delist(item.id)) { expected.push(:edit_listing(item.id)) }
        if model.allows(person, relist(item.id)) { expected.push(:relist(item.id)) }
      }

      var latest = Map<(Person, List<GarmentId>), OfferId>()
      for made in model.offers.filter(made => person == made.from or person == made.to) {
        latest[(made.buyer, made.garments.keys().sorted())] = made.id
      }

      for (_, goods), id in latest {
        expected += market.moves_on_offer(person, id) + market.moves_on_goods(person, goods)
      }

      expect market.moves(person) == expected
    }
  })
}

fn has_a_move_left(model: Model, made: Proposal) -> Bool {
  model.is_open(made)
    or model.allows(made.buyer, cancel(made.id))
    or model.allows(made.buyer, keep(made.id))
}

// `moves` looks at just a person's interests, so these are what it costs.
test "a seller's interests have nothing that's gone for good, and no past haggling" (seed: Int) {
  haggle(seed, 300, (market, model, _) => {
    sold = model.offers.filter(made => made.fate is :paid(_) and not has_a_move_left(model, made))
    left = model.items.filter(
      item => item.is_listed and not sold.any(deal => deal.garments.has(item.id))
    )
    dealings = dealings_of(market)
    for person in people {
      expect dealings.garments_of(person).size == left.count(item => item.seller == person)
      offers = model.offers.filter(made => person == made.from or person == made.to)
      kept = offers.filter(made => person == made.buyer or has_a_move_left(model, made))
      topics = Set.of(kept.map(made => (made.buyer, made.garments.keys().sorted())))
      expect dealings.haggling_of(person).size == topics.size
    }
  })
}
