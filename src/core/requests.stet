// A reader's request for a title that's closed to them.
import json { Json }
import ./choices
import ./holds { Households }
import ./titles { Slug, Title }

pub type Note = Text where it.size <= 400, "must be at most 400 bytes"

pub const lifetime = 24h * 30

// `at` is when it was made. `declined_by` has guardians' ids, whether or not their declines count.
pub data TitleRequest { note: Note?, at: Moment, ends: Moment, declined_by: Set<Text> = Set() }

pub fn TitleRequest.new(take note: Note?, now: Moment) -> TitleRequest {
  TitleRequest { note, at: now, ends: now + lifetime }
}

pub fn TitleRequest.has_ended(self, now: Moment) -> Bool { @ends <= now }

// Only a new decline restarts the request's time.
pub fn TitleRequest.decline(edit self, guardian: Str, now: Moment) {
  if @declined_by.has(guardian) { return }
  @declined_by.add(guardian)
  @ends = now + lifetime
}

// These three are for the rules on the data, and say what a change may do to a request.
pub fn TitleRequest.is_made_at(self, now: Moment) -> Bool {
  @at == now and @ends == now + 24h * 30 and @declined_by.is_empty()
}

pub fn TitleRequest.adds_decline(self, earlier: TitleRequest, guardian: Str, now: Moment) -> Bool {
  @is_same_but_for(earlier, guardian)
    and now < earlier.ends
    and @declined_by.has(guardian)
    and @ends == if earlier.declined_by.has(guardian) { earlier.ends } else { now + 24h * 30 }
}

pub fn TitleRequest.drops_decline(self, earlier: TitleRequest, guardian: Str) -> Bool {
  @is_same_but_for(earlier, guardian) and not @declined_by.has(guardian) and @ends == earlier.ends
}

fn TitleRequest.is_same_but_for(self, earlier: TitleRequest, guardian: Str) -> Bool {
  @note == earlier.note
    and @at == earlier.at
    and @declined_by.all(id => id == guardian or earlier.declined_by.has(id))
    and earlier.declined_by.all(id => id == guardian or @declined_by.has(id))
}

pub type Status = open | beyond_band | declined | waiting
pub Status is Json

// It's never stored, so it follows every change at once.
pub fn TitleRequest.status(self, homes: Households, id: Slug, title: Title) -> Status {
  match choices.refusal(homes.band, homes.choices, id, title) {
    none => :open
    some(:band_level | :band_topic) => :beyond_band
    some(:guardian_level | :guardian_topic) => {
      is_declined = homes.holders(id, title).any(guardian => @declined_by.has(guardian))
      if is_declined { :declined } else { :waiting }
    }
  }
}
