// What each person is selling or has haggled over, so that finding their moves needs no search.
import ./book
import ./terms { GarmentId, OfferId, Person, Topic }

pub type Dealings {
  // The newest offer on each topic, which is the only one that can be live.
  pub readonly latest: Map<Topic, OfferId> = Map(),
  pub readonly by_person: Map<Person, Interests> = Map(),
}
  // A topic's buyer always has it among their interests, and each position is a topic's.
  claim every topic, _ in @latest { is_interested(@latest, @by_person, topic.buyer, topic) }
  claim every _, own in @by_person {
    every position in own.topics { 0 <= position < @latest.size }
  }

// Each garment has its position among the book's listings, and each topic is given by its position
// in `latest`. Those give their order, which a Map or a Set loses when something is removed.
pub data Interests { garments: Map<GarmentId, Int> = Map(), topics: Set<Int> = Set() }

pub fn Interests.garments_in_order(self) -> List<GarmentId> {
  claim never panics
  claim every garment: GarmentId { result.has(garment) == @garments.has(garment) }

  // Numbers are much quicker to sort than the entries themselves.
  var order = List.filled_by(@garments.size, at => (@garments.value_at(at), at))
  order.sort()
  order.map(((_, at)) => @garments.key_at(at))
}

spec fn is_interested(
  latest: Map<Topic, OfferId>,
  by_person: Map<Person, Interests>,
  person: Person,
  topic: Topic,
) -> Bool {
  by_person.get(person) is some(own) and latest.position(topic) is some(at) and own.topics.has(at)
}

pub spec fn Dealings.has_topic(self, person: Person, topic: Topic) -> Bool {
  is_interested(@latest, @by_person, person, topic)
}

pub spec fn Dealings.keeps_topics(self, before: Dealings) -> Bool {
  every topic: Topic {
    if before.has_topic(topic.seller, topic) { @has_topic(topic.seller, topic) }
  }
}

pub spec fn Dealings.has_listed(self, person: Person, garment: GarmentId) -> Bool {
  @by_person.get(person) is some(own) and own.garments.has(garment)
}

pub fn Dealings.new() -> Dealings { Dealings {} }

pub fn Dealings.add_listing(edit self, seller: Person, garment: GarmentId, position: Int) {
  claim identical(@latest, old @latest) and @keeps_topics(old self)
  claim every person: Person {
    every other: GarmentId {
      @has_listed(person, other)
        == ((old self).has_listed(person, other) or (person == seller and other == garment))
    }
  }

  @by_person.get_or_insert(seller, Interests {}).garments[garment] = position
}

pub fn Dealings.add_offer(edit self, topic: Topic, id: OfferId) {
  claim book.sets_only(old @latest, @latest, topic, id)
  claim @has_topic(topic.seller, topic) and @keeps_topics(old self)
  claim every person: Person {
    every garment: GarmentId {
      @has_listed(person, garment) == (old self).has_listed(person, garment)
    }
  }

  position = @latest.position_or_insert(topic, id)
  @latest.value_at(position) = id
  @by_person.get_or_insert(topic.buyer, Interests {}).topics.add(position)
  @by_person.get_or_insert(topic.seller, Interests {}).topics.add(position)
}

pub fn Dealings.forget_listing(edit self, seller: Person, garment: GarmentId) {
  claim identical(@latest, old @latest) and @keeps_topics(old self)
  claim every person: Person {
    every other: GarmentId {
      @has_listed(person, other)
        == ((old self).has_listed(person, other) and not (person == seller and other == garment))
    }
  }

  if edit @by_person.get(seller) is some(own) { own.garments.swap_remove(garment) }
}

// Only the seller forgets a topic, since its buyer is still shown how to bid again.
pub fn Dealings.forget_topic(edit self, topic: Topic) {
  proved require topic.buyer != topic.seller
  claim identical(@latest, old @latest)
  claim every person: Person {
    every garment: GarmentId {
      @has_listed(person, garment) == (old self).has_listed(person, garment)
    }
  }

  claim every other: Topic {
    other == topic or @has_topic(other.seller, other) == (old self).has_topic(other.seller, other)
  }

  position = @latest.position(topic) else return
  if edit @by_person.get(topic.seller) is some(own) { own.topics.swap_remove(position) }
}
