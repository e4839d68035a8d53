// One reader's households, and which of their guardians hold a title up.
import ./bands { Band }
import ./choices { Choices, ClosedReason, closes_by_level, closes_by_topic, holds_up }
import ./titles { Slug, Title }

// All that decides what one reader may open: their band, and each guardian's id and choices, in the
// same order.
pub data Households { band: Band?, ids: List<Text>, choices: List<Choices> }
  where ids.size == choices.size

pub fn Households.why_closed(self, id: Slug, title: Title) -> ClosedReason? {
  choices.why_closed(@band, @choices, id, title)
}

// Whether one guardian's level limit closes a title, and which of their blocked topics do.
pub data Hold { guardian: Text, level: Bool, topics: List<Slug> }

// One for each guardian who holds the title up.
pub fn Households.holds(self, id: Slug, title: Title) -> List<Hold> {
  claim every hold in result { @is_held_by(hold.guardian, id, title) }
  claim every guardian: Text {
    if @is_held_by(guardian, id, title) {
      any hold in result { hold.guardian == guardian }
    }
  }

  @holders(id, title).map(guardian => {
    at = @ids.find(guardian) else panic("a holder is a guardian")
    own = @choices[at..at + 1]
    var topics = List<Slug>()
    for topic in title.topics.chunks(1) {
      if closes_by_topic(own, @band, @choices, id, topic) { topics.extend(topic) }
    }

    topics.sort()
    topics.dedup()
    Hold { guardian, level: closes_by_level(own, @band, @choices, id, title), topics }
  })
}

// The ids of the guardians whose own limits close the title.
pub fn Households.holders(self, id: Slug, title: Title) -> List<Text> {
  claim every guardian: Text { result.has(guardian) == @is_held_by(guardian, id, title) }

  var found = List<Text>()
  for at, guardian in @ids {
    if holds_up(@choices[at..at + 1], @band, @choices, id, title) { found.push(guardian) }
  }

  found
}

pub spec fn Households.is_held_by(self, guardian: Str, id: Slug, title: Title) -> Bool {
  any i in 0..@ids.size { @ids[i] == guardian and @is_held_at(i, id, title) }
}

pub spec fn Households.is_held_at(self, i: Int, id: Slug, title: Title) -> Bool {
  0 <= i < @choices.size
    and @band is some(band)
    and not choices.is_respected(@choices[i], band, @choices, id, title)
}

// A title that's within the band and closed is held up by one of the guardians.
pub proof fn closed_is_held(homes: Households, id: Slug, title: Title) {
  require homes.why_closed(id, title) is some(:guardian_level | :guardian_topic)
  claim any guardian: Text { homes.is_held_by(guardian, id, title) }

  prove any i in 0..homes.ids.size { homes.is_held_by(homes.ids[i], id, title) }
}
