// What each person has listed or haggled over, so that finding their moves needs no search.
import ./book
import ./terms { GarmentId, OfferId, Person, Topic }

pub type Dealings {
  // The newest offer on each topic, which is the only one that can be live.
  pub readonly latest: Map<Topic, OfferId> = Map(),
  pub readonly by_person: Map<Person, Interests> = Map(),
}
  // Both sides of a topic have it among their interests, and nobody else does.
  claim every person: Person {
    every topic: Topic {
      has_topic(@by_person, person, topic)
        == (@latest.has(topic) and (person == topic.buyer or person == topic.seller))
    }
  }

pub data Interests { garments: List<GarmentId> = [], topics: List<Topic> = [] }

pub spec fn has_topic(by_person: Map<Person, Interests>, person: Person, topic: Topic) -> Bool {
  by_person.get(person) is some(own) and own.topics.has(topic)
}

pub spec fn Dealings.has_listed(self, person: Person, garment: GarmentId) -> Bool {
  @by_person.get(person) is some(own) and own.garments.has(garment)
}

pub fn Dealings.new() -> Dealings { Dealings {} }

pub fn Dealings.add_listing(edit self, seller: Person, garment: GarmentId) {
  claim identical(@latest, old @latest)
  claim every person: Person {
    every other: GarmentId {
      @has_listed(person, other)
        == ((old self).has_listed(person, other) or (person == seller and other == garment))
    }
  }

  @by_person.get_or_insert(seller, Interests {}).garments.push(garment)
}

pub fn Dealings.add_offer(edit self, topic: Topic, id: OfferId) {
  claim book.sets_only(old @latest, @latest, topic, id)
  claim every person: Person {
    every garment: GarmentId {
      @has_listed(person, garment) == (old self).has_listed(person, garment)
    }
  }

  if @latest.put(topic, id) is none {
    @by_person.get_or_insert(topic.buyer, Interests {}).topics.push(topic)
    @by_person.get_or_insert(topic.seller, Interests {}).topics.push(topic)
  }
}
