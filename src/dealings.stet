// The garments and topics that each person's moves look at, so that finding them needs no search. A
// buyer keeps every topic, and a seller forgets what's over for good (see forgetting.stet).
import ./book { Book }
import ./terms { GarmentId, OfferId, Person, Topic }

pub type Dealings {
  // The newest offer on each topic, which is the only one that can be live.
  pub readonly latest: Map<Topic, OfferId> = Map(),
  by_person: Map<Person, Interests> = Map(),
}
  // A topic's buyer always has it among their interests, and each position is a topic's.
  claim every topic, _ in @latest { is_interested(@latest, @by_person, topic.buyer, topic) }
  claim every _, own in @by_person {
    every position in own.topics { 0 <= position < @latest.size }
  }
  // A person only has topics of which they're the buyer or the seller.
  claim every person: Person {
    every topic: Topic {
      if is_interested(@latest, @by_person, person, topic) {
        person == topic.buyer or person == topic.seller
      }
    }
  }

// Each garment has its place in the order of listing, and each topic is given by its position in
// `latest`. Those give their order, which a Map or a Set loses when something is removed.
data Interests { garments: Map<GarmentId, Int> = Map(), topics: Set<Int> = Set() }

pub data Haggling { topic: read Topic, latest: read OfferId }

spec fn is_interested(
  latest: Map<Topic, OfferId>,
  by_person: Map<Person, Interests>,
  person: Person,
  topic: Topic,
) -> Bool {
  by_person.get(person) is some(own) and latest.position(topic) is some(at) and own.topics.has(at)
}

pub spec fn Dealings.has_topic(self, person: Person, topic: Topic) -> Bool {
  is_interested(@latest, @by_person, person, topic)
}

pub spec fn Dealings.keeps_sellers_topics(self, before: Dealings) -> Bool {
  every topic: Topic {
    if before.has_topic(topic.seller, topic) { @has_topic(topic.seller, topic) }
  }
}

// The person listed this garment, and hasn't forgotten it.
pub spec fn Dealings.has_garment(self, person: Person, garment: GarmentId) -> Bool {
  @by_person.get(person) is some(own) and own.garments.has(garment)
}

pub fn Dealings.new() -> Dealings { Dealings {} }

// Everyone who has ever had a garment or a topic, in the order that they first did.
pub fn Dealings.people(self) -> List<Person> { @by_person.keys() }

// A person's garments, in order of listing.
pub fn Dealings.garments_of(self, person: Person) -> List<GarmentId> {
  claim never panics
  claim every garment: GarmentId { result.has(garment) == @has_garment(person, garment) }

  own = @by_person.get(person) else return []

  // Numbers are much quicker to sort than the entries themselves.
  var order = List.filled_by(own.garments.size, at => (own.garments.value_at(at), at))
  order.sort()
  order.map(((_, at)) => own.garments.key_at(at))
}

// A person's topics, each with its newest offer, in the order that their haggling first began.
pub fn Dealings.haggling_of(self, person: Person) -> List<Haggling> {
  claim never panics
  claim every haggling in result { @latest.get(haggling.topic) == haggling.latest }
  claim every topic: Topic {
    @has_topic(person, topic) == any haggling in result { haggling.topic == topic }
  }

  own = @by_person.get(person) else return []
  positions = own.topics.keys().sorted()
  positions.map(at => Haggling { topic: @latest.key_at(at), latest: @latest.value_at(at) })
}

// Adds the garment that the book has just listed.
pub fn Dealings.add_listing(edit self, seller: Person, garment: GarmentId, book: Book) {
  claim identical(@latest, old @latest) and @keeps_sellers_topics(old self)
  claim every person: Person {
    every other: GarmentId {
      @has_garment(person, other)
        == ((old self).has_garment(person, other) or (person == seller and other == garment))
    }
  }

  @by_person.get_or_insert(seller, Interests {}).garments[garment] = book.listings.size
}

pub fn Dealings.add_offer(edit self, topic: Topic, id: OfferId) {
  claim book.sets_only(old @latest, @latest, topic, id)
  claim @has_topic(topic.seller, topic) and @keeps_sellers_topics(old self)
  claim every person: Person {
    every garment: GarmentId {
      @has_garment(person, garment) == (old self).has_garment(person, garment)
    }
  }

  position = @latest.position_or_insert(topic, id)
  @latest.value_at(position) = id
  @by_person.get_or_insert(topic.buyer, Interests {}).topics.add(position)
  @by_person.get_or_insert(topic.seller, Interests {}).topics.add(position)
}

pub fn Dealings.forget_listing(edit self, seller: Person, garment: GarmentId) {
  claim identical(@latest, old @latest) and @keeps_sellers_topics(old self)
  claim every person: Person {
    every other: GarmentId {
      @has_garment(person, other)
        == ((old self).has_garment(person, other) and not (person == seller and other == garment))
    }
  }

  if edit @by_person.get(seller) is some(own) { own.garments.swap_remove(garment) }
}

// Only the seller forgets a topic, since its buyer is still shown how to bid again.
pub fn Dealings.forget_topic(edit self, topic: Topic) {
  proved require topic.buyer != topic.seller
  claim identical(@latest, old @latest)
  claim every person: Person {
    every garment: GarmentId {
      @has_garment(person, garment) == (old self).has_garment(person, garment)
    }
  }

  claim every other: Topic {
    other == topic or @has_topic(other.seller, other) == (old self).has_topic(other.seller, other)
  }

  position = @latest.position(topic) else return
  if edit @by_person.get(topic.seller) is some(own) { own.topics.swap_remove(position) }
}
