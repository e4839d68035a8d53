// The operator's age bands, and which of them a reader is in.
import json { Json }
import time { Date }
import server/store
import ./ages { Age, day_key, has_reached, one_year }
import ./titles { Level, Name, Topics }

// What guardians may do: limit the level, block topics, approve titles and accept exceptions to
// those limits, and invite relatives.
pub type Control = level | topics | approvals | read_along

// What guardians see of a reader's history: which titles were opened, and when. A band that lacks
// `all_reading` lets the reader turn on private time, and one that lacks `titles` is wholly
// private.
pub type View = titles | times | all_reading

// `max_level` and `blocked_topics` are the operator's own limits, which no guardian can lift.
pub data Band is Json {
  name: Name,
  from_age: Age,
  max_level: Level? = none,
  blocked_topics: Topics = [],
  controls: List<Control>,
  views: List<View>,
}
  where views.has(:titles) or views.is_empty(), "can't have another view without titles",
    // Otherwise, losing the approvals on a birthday would close titles that were open.
    controls.has(:approvals) == (controls.has(:level) or controls.has(:topics)),
    "has to have approvals if it has level or topics, and not otherwise"

// `band` is none after the handover, when guardians have no control and no view.
pub fn has_control(band: Band?, control: Control) -> Bool {
  band is some(current) and current.controls.has(control)
}

pub fn has_view(band: Band?, view: View) -> Bool {
  band is some(current) and current.views.has(view)
}

pub fn is_as_loose(older: Band, younger: Band) -> Bool {
  allows_level = match (older.max_level, younger.max_level) {
    (none, _) => true
    (some(_), none) => false
    (some(older_max), some(younger_max)) => older_max >= younger_max
  }

  allows_level
    and older.blocked_topics.all(topic => younger.blocked_topics.has(topic))
    and older.controls.all(control => younger.controls.has(control))
    and older.views.all(view => younger.views.has(view))
}

pub data Plan is Json { bands: List<Band>, handover_age: Age }
  where bands.size > 0 and bands[0].from_age == 0, "has to begin with a band from age 0",
    every j in 0..bands.size {
      every i in 0..j { bands[i].from_age < bands[j].from_age }
    }, "has to have its bands in order of age",
    every band in bands { band.from_age < handover_age },
    "can't have a band that begins at or after the handover",
    every j in 0..bands.size {
      every i in 0..j { is_as_loose(bands[j], bands[i]) }
    }, "can't have a band that's stricter than a younger one"

// The plan until the operator sets one. It takes levels to run from 1 to 10.
pub const first_plan = Plan {
  bands: [
    Band {
      name: "Picture books",
      from_age: 0,
      max_level: 3,
      controls: copy Control.all,
      views: copy View.all,
    },
    Band {
      name: "Young readers",
      from_age: 6,
      max_level: 7,
      controls: copy Control.all,
      views: copy View.all,
    },
    Band {
      name: "Middle years",
      from_age: 10,
      max_level: 9,
      controls: copy Control.all,
      views: [:titles, :times],
    },
    Band { name: "Teens", from_age: 13, controls: [:topics, :approvals], views: [:titles] },
    Band { name: "Young adults", from_age: 16, controls: [], views: [] },
  ],
  handover_age: 18,
}

// A reader's account. `opened_under` is the number of the plan that was in force when it was
// opened, or 0 if plans had no numbers yet.
pub data Account { name: Name, born: Date, opened_under: Int = 0 }

// A plan that has been replaced, and the latest birth date, as a DayKey, that it handed over.
pub data PastPlan { number: Int, handed_over_through: Int }

fn PastPlan.handed_over(self, account: Account) -> Bool {
  account.opened_under <= @number and day_key(account.born) <= @handed_over_through
}

// Each plan that's saved has the next number. Keeping `past` means that raising the handover age
// gives no account back to its guardians.
pub data Policy { plan: Plan = first_plan, plan_number: Int = 1, past: List<PastPlan> = [] }
  where every earlier in past { earlier.number < plan_number }

pub Policy is store.Row {
  version = 2

  fn upgrade(take old: PolicyV1) -> Policy {
    claim result.plan == old.plan

    // The accounts that were saved with it are handed over just as they were.
    claim every account: Account {
      every day: Date {
        if account.opened_under == 0 {
          result.is_handed_over(account, day)
            == (has_reached(account.born, old.plan.handover_age, day)
              or day_key(account.born) <= old.handed_over_through)
        }
      }
    }

    earlier = PastPlan { number: 0, handed_over_through: old.handed_over_through }
    Policy { plan: old.plan, past: [earlier] }
  }
}

// How a Policy was saved before plans had numbers.
data PolicyV1 { plan: Plan = first_plan, handed_over_through: Int = 0 }
pub PolicyV1 is store.Row

pub fn Policy.is_handed_over(self, account: Account, today: Date) -> Bool {
  // Plans that were replaced before an account was opened have no bearing on it. `with_plan` says
  // what each later one does.
  claim if account.opened_under == @plan_number {
    result == has_reached(account.born, @plan.handover_age, today)
  }

  has_reached(account.born, @plan.handover_age, today)
    or @past.any(earlier => earlier.handed_over(account))
}

// The reader's band, or none once the account has been handed over.
pub fn Policy.band(self, account: Account, today: Date) -> Band? {
  claim (result is none) == @is_handed_over(account, today)
  claim if result is some(band) {
    @plan.bands.has(band)
      and (band.from_age == 0 or has_reached(account.born, band.from_age, today))
      and every other in @plan.bands {
        if has_reached(account.born, other.from_age, today) { other.from_age <= band.from_age }
      }
  }

  if @is_handed_over(account, today) { return none }
  @plan.bands[@plan.band_index(account.born, today)]
}

// The last band whose age the reader has reached. A clock that's set back to before their birth
// gives the first.
pub fn Plan.band_index(self, born: Date, today: Date) -> Size {
  claim result < @bands.size
  claim every i in 1..@bands.size {
    has_reached(born, @bands[i].from_age, today) == (i <= result)
  }

  @bands.find_last_where(band => has_reached(born, band.from_age, today)) else 0
}

pub fn Policy.with_plan(self, take plan: Plan, today: Date) -> Policy {
  claim result.plan == plan and result.plan_number > @plan_number

  // No account that's open is taken back, whatever the date is later, and no other is handed over
  // early.
  claim every account: Account {
    every day: Date {
      if account.opened_under <= @plan_number {
        result.is_handed_over(account, day)
          == (@is_handed_over(account, today)
            or has_reached(account.born, result.plan.handover_age, day))
      }
    }
  }

  // An earlier plan matters only if it handed over someone younger than this one did. So as time
  // goes on, at most one is kept for each handover age.
  reached = day_key(today) - @plan.handover_age * one_year
  var past = @past.filter(earlier => earlier.handed_over_through > reached)
  past.push(PastPlan { number: @plan_number, handed_over_through: reached })
  Policy { plan, plan_number: @plan_number + 1, past }
}

// The age at which guardians lose a view, which may be the handover's.
fn Plan.end_of_view(self, view: View) -> Age {
  claim result <= @handover_age
  claim result == @handover_age or any band in @bands { band.from_age == result }
  claim every band in @bands { band.views.has(view) == (band.from_age < result) }

  @bands.first_where(band => not band.views.has(view))?.from_age else @handover_age
}

// The readers whose private time a change of bands turned on. They were of these ages on that day,
// and no plan in `past` had handed them over. This takes the same room however many there are.
pub data MovedReaders { on: Date, from_age: Age, until_age: Age, past: List<PastPlan> }

// Whether they include an account that was open by then.
pub fn MovedReaders.has(self, account: Account) -> Bool {
  (@from_age == 0 or has_reached(account.born, @from_age, @on))
    and not has_reached(account.born, @until_age, @on)
    and not @past.any(earlier => earlier.handed_over(account))
}

// Whether a move from one band to another would show reading that was private, and that private
// time can hide.
pub spec fn starts_private_time(was: Band?, is_now: Band?) -> Bool {
  not has_view(was, :titles) and has_view(is_now, :titles) and not has_view(is_now, :all_reading)
}

// The readers whom saving this plan today would move in that way, or none if there can't be any.
pub fn Policy.moved_by(self, plan: Plan, today: Date) -> MovedReaders? {
  claim every account: Account {
    if account.opened_under <= @plan_number {
      (result is some(moved) and moved.has(account))
        == starts_private_time(@band(account, today), @with_plan(plan, today).band(account, today))
    }
  }

  from_age = max(@plan.end_of_view(:titles), plan.end_of_view(:all_reading))
  until_age = min(@plan.handover_age, plan.end_of_view(:titles))
  if from_age >= until_age { return none }
  MovedReaders { on: today, from_age, until_age, past: @past }
}
