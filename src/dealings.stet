// What each person has listed or haggled over, so that finding their moves needs no search.
import ./book
import ./terms { GarmentId, OfferId, Person, Topic }

pub type Dealings {
  // The newest offer on each topic, which is the only one that can be live.
  pub readonly latest: Map<Topic, OfferId> = Map(),
  pub readonly by_person: Map<Person, Interests> = Map(),
}

pub data Interests { garments: List<GarmentId> = [], topics: List<Topic> = [] }

pub fn Dealings.new() -> Dealings { Dealings {} }

pub fn Dealings.add_listing(edit self, seller: Person, garment: GarmentId) {
  claim identical(@latest, old @latest)

  @by_person.get_or_insert(seller, Interests {}).garments.push(garment)
}

pub fn Dealings.add_offer(edit self, topic: Topic, id: OfferId) {
  claim book.sets_only(old @latest, @latest, topic, id)

  if @latest.put(topic, id) is none {
    @by_person.get_or_insert(topic.buyer, Interests {}).topics.push(topic)
    @by_person.get_or_insert(topic.seller, Interests {}).topics.push(topic)
  }
}
