// The operator's age bands, and which of them a reader is in.
import json { Json }
import time { Date }
import ./ages { Age, day_key, has_reached, one_year }
import ./titles { Level, Name, Topics }

// What guardians may do: limit the level, block topics, approve titles and accept exceptions to
// those limits, and invite relatives.
pub type Control = level | topics | approvals | read_along

// What guardians see of a reader's history: which titles were opened, and when. A band that lacks
// `all_reading` lets the reader turn on private time, and one that lacks `titles` is wholly
// private.
pub type View = titles | times | all_reading

// `max_level` and `blocked_topics` are the operator's own limits, which no guardian can lift.
pub data Band is Json {
  name: Name,
  from_age: Age,
  max_level: Level? = none,
  blocked_topics: Topics = [],
  controls: List<Control>,
  views: List<View>,
}
  where views.has(:titles) or views.is_empty(), "can't have another view without titles",
    // Otherwise, losing the approvals on a birthday would close titles that were open.
    controls.has(:approvals) == (controls.has(:level) or controls.has(:topics)),
    "has to have approvals if it has level or topics, and not otherwise"

// `band` is none after the handover, when guardians have no control and no view.
pub fn has_control(band: Band?, control: Control) -> Bool {
  band is some(current) and current.controls.has(control)
}

pub fn has_view(band: Band?, view: View) -> Bool {
  band is some(current) and current.views.has(view)
}

pub fn is_as_loose(older: Band, younger: Band) -> Bool {
  allows_level = match (older.max_level, younger.max_level) {
    (none, _) => true
    (some(_), none) => false
    (some(older_max), some(younger_max)) => older_max >= younger_max
  }

  allows_level
    and older.blocked_topics.all(topic => younger.blocked_topics.has(topic))
    and older.controls.all(control => younger.controls.has(control))
    and older.views.all(view => younger.views.has(view))
}

pub data Plan is Json { bands: List<Band>, handover_age: Age }
  where bands.size > 0 and bands[0].from_age == 0, "has to begin with a band from age 0",
    every j in 0..bands.size {
      every i in 0..j { bands[i].from_age < bands[j].from_age }
    }, "has to have its bands in order of age",
    every band in bands { band.from_age < handover_age },
    "can't have a band that begins at or after the handover",
    every j in 0..bands.size {
      every i in 0..j { is_as_loose(bands[j], bands[i]) }
    }, "can't have a band that's stricter than a younger one"

// The plan until the operator sets one. It takes levels to run from 1 to 10.
pub const first_plan = Plan {
  bands: [
    Band {
      name: "Picture books",
      from_age: 0,
      max_level: 3,
      controls: copy Control.all,
      views: copy View.all,
    },
    Band {
      name: "Young readers",
      from_age: 6,
      max_level: 7,
      controls: copy Control.all,
      views: copy View.all,
    },
    Band {
      name: "Middle years",
      from_age: 10,
      max_level: 9,
      controls: copy Control.all,
      views: [:titles, :times],
    },
    Band { name: "Teens", from_age: 13, controls: [:topics, :approvals], views: [:titles] },
    Band { name: "Young adults", from_age: 16, controls: [], views: [] },
  ],
  handover_age: 18,
}

// `handed_over_through` is the latest birth date, as a DayKey, that an earlier plan handed over.
// Keeping it means that raising the handover age gives no account back to its guardians.
pub data Policy { plan: Plan = first_plan, handed_over_through: Int = 0 }

pub fn Policy.is_handed_over(self, born: Date, today: Date) -> Bool {
  has_reached(born, @plan.handover_age, today) or day_key(born) <= @handed_over_through
}

// The reader's band, or none once the account has been handed over.
pub fn Policy.band(self, born: Date, today: Date) -> Band? {
  claim (result is none) == @is_handed_over(born, today)
  claim if result is some(band) {
    @plan.bands.has(band)
      and (band.from_age == 0 or has_reached(born, band.from_age, today))
      and every other in @plan.bands {
        if has_reached(born, other.from_age, today) { other.from_age <= band.from_age }
      }
  }

  if @is_handed_over(born, today) { return none }
  @plan.bands[@plan.band_index(born, today)]
}

// The last band whose age the reader has reached. A clock that's set back to before their birth
// gives the first.
pub fn Plan.band_index(self, born: Date, today: Date) -> Size {
  claim result < @bands.size
  claim every i in 1..@bands.size {
    has_reached(born, @bands[i].from_age, today) == (i <= result)
  }

  @bands.find_last_where(band => has_reached(born, band.from_age, today)) else 0
}

pub fn Policy.with_plan(self, take plan: Plan, today: Date) -> Policy {
  claim result.plan == plan

  // Nobody is taken back, whatever the date is later, and nobody else is handed over early.
  claim every born: Date {
    every day: Date {
      result.is_handed_over(born, day)
        == (@is_handed_over(born, today) or has_reached(born, result.plan.handover_age, day))
    }
  }

  reached = day_key(today) - @plan.handover_age * one_year
  Policy { plan, handed_over_through: max(@handed_over_through, reached) }
}
