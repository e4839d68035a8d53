// A reader's request for a title that's closed to them.
import json { Json }
import ./bands { Band, has_view }
import ./choices { Choices }
import ./holds { Households }
import ./titles { Slug, Title }

pub type Note = Text where it.size <= 400, "must be at most 400 bytes"

pub const lifetime = 24h * 30

// `at` is when it was made. `declined_by` has guardians' ids, whether or not their declines count.
pub data TitleRequest {
  note: Note?,
  at: Moment,
  ends: Moment,
  declined_by: Set<Text> = Set(),

  // The number of the first shared reading of its title since it was made, kept or not.
  opening: Int? = none,
}

pub fn TitleRequest.new(take note: Note?, now: Moment) -> TitleRequest {
  TitleRequest { note, at: now, ends: now + lifetime }
}

pub fn TitleRequest.has_ended(self, now: Moment) -> Bool { @ends <= now }

// Only a new decline restarts the request's time.
pub fn TitleRequest.decline(edit self, guardian: Str, now: Moment) {
  if @declined_by.has(guardian) { return }
  @declined_by.add(guardian)
  @ends = now + lifetime
}

// What guardians are told. A view that ends takes the older reading with it.
pub fn TitleRequest.is_seen_opened(self, band: Band?) -> Bool {
  @opening is not none and has_view(band, :titles)
}

// These four are for the rules on the data, and say what a change may do to a request.
pub fn TitleRequest.is_made_at(self, now: Moment) -> Bool {
  @at == now and @ends == now + 24h * 30 and @declined_by.is_empty() and @opening is none
}

pub fn TitleRequest.adds_opening(self, earlier: TitleRequest) -> Bool {
  @opening is not none and TitleRequest { ..self, opening: none } == earlier
}

pub fn TitleRequest.adds_decline(self, earlier: TitleRequest, guardian: Str, now: Moment) -> Bool {
  @is_same_but_for(earlier, guardian)
    and now < earlier.ends
    and @declined_by.has(guardian)
    and @ends == if earlier.declined_by.has(guardian) { earlier.ends } else { now + 24h * 30 }
}

pub fn TitleRequest.drops_decline(self, earlier: TitleRequest, guardian: Str) -> Bool {
  @is_same_but_for(earlier, guardian) and not @declined_by.has(guardian) and @ends == earlier.ends
}

fn TitleRequest.is_same_but_for(self, earlier: TitleRequest, guardian: Str) -> Bool {
  @note == earlier.note
    and @at == earlier.at
    and @opening == earlier.opening
    and @declined_by.all(id => id == guardian or earlier.declined_by.has(id))
    and earlier.declined_by.all(id => id == guardian or @declined_by.has(id))
}

pub type Status = open | beyond_band | declined | waiting
pub Status is Json

// It's never stored, so it follows every change at once.
pub fn TitleRequest.status(self, homes: Households, id: Slug, title: Title) -> Status {
  claim (result is :open) == (homes.why_closed(id, title) is none)
  claim (result is :beyond_band)
    == (homes.band is some(band) and not choices.fits_band(band, title))
  claim if result is :declined | :waiting {
    (result is :declined) == any guardian: Text {
      @declined_by.has(guardian) and homes.is_held_by(guardian, id, title)
    }
  }

  // A request never waits for nobody.
  claim if result is :waiting {
    any guardian: Text { homes.is_held_by(guardian, id, title) }
  }

  match homes.why_closed(id, title) {
    none => :open
    some(:band_level | :band_topic) => :beyond_band
    some(:guardian_level | :guardian_topic) => {
      proof holds.closed_is_held(homes, id, title)
      is_declined = homes.holders(id, title).any(guardian => @declined_by.has(guardian))
      if is_declined { :declined } else { :waiting }
    }
  }
}

// Once everyone whom a request waits for has approved its title, that's open.
pub proof fn approving_opens(
  asked: TitleRequest,
  homes: Households,
  later: [Choices],
  id: Slug,
  title: Title,
) {
  require later.size == homes.choices.size
  require every i in 0..later.size {
    identical(later[i].limits, homes.choices[i].limits)
      and identical(later[i].accepted, homes.choices[i].accepted)
      and later[i].approved.has(id)
        == (homes.choices[i].approved.has(id) or homes.is_held_by(homes.ids[i], id, title))
  }

  claim if asked.status(homes, id, title) is :waiting {
    choices.why_closed(homes.band, later, id, title) is none
  }

  band = homes.band else return
  prove every i in 0..later.size {
    later[i].approved.has(id)
      or choices.is_respected(homes.choices[i], band, homes.choices, id, title)
  }
}

// My child is told the same of a title and of their request if we swap our choices and answers.
pub proof fn swapping_shows_nothing(
  band: Band?,
  me: Text,
  them: Text,
  mine: Choices,
  theirs: Choices,
  asked: TitleRequest,
  swapped: TitleRequest,
  id: Slug,
  title: Title,
) {
  require swapped.declined_by.has(me) == asked.declined_by.has(them)
  require swapped.declined_by.has(them) == asked.declined_by.has(me)
  claim choices.why_closed(band, [mine, theirs], id, title)
    == choices.why_closed(band, [theirs, mine], id, title)
  claim asked.status(Households { band, ids: [me, them], choices: [mine, theirs] }, id, title)
    == swapped.status(Households { band, ids: [me, them], choices: [theirs, mine] }, id, title)
}
