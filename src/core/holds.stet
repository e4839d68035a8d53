// Which guardians hold a title up.
import ./bands { Band }
import ./choices { Choices }
import ./titles { Slug, Title }

// All that decides what one reader may open: their band, and each guardian's id and choices, in the
// same order.
pub data Households { band: Band?, ids: List<Text>, choices: List<Choices> }
  where ids.size == choices.size

// Whether one guardian's level limit closes a title, and which of their blocked topics do.
pub data Hold { guardian: Text, level: Bool, topics: List<Slug> }

// One for each guardian who holds the title up.
pub fn Households.holds(self, id: Slug, title: Title) -> List<Hold> {
  @holders(id, title).map(guardian => {
    own = @choices[@ids.find(guardian) else panic("a holder is a guardian")]
    var topics = title.topics.filter(topic => own.closes_by_topic(@band, @choices, id, topic))
    topics.sort()
    topics.dedup()
    Hold { guardian, level: own.closes_by_level(@band, @choices, id, title), topics }
  })
}

// The ids of the guardians whose own limits close the title.
pub fn Households.holders(self, id: Slug, title: Title) -> List<Text> {
  var found = List<Text>()
  for at, own in @choices {
    if own.holds_up(@band, @choices, id, title) { found.push(@ids[at]) }
  }

  found
}
