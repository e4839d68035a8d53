// The birthdays still to come on which something changes, and what ends on each.
import json { Json }
import time { Date }
import ./ages { Age, birthday, day_key }
import ./bands { Account, Band, Control, Policy, View, has_control, has_view }

// `band` is the one that begins, or none for the handover, when all other access ends too.
pub data Transition {
  on: Date,
  age: Age,
  controls_ending: List<Control>,
  views_ending: List<View>,
  is_handover: Bool,
  band: Band?,
}

pub Transition is Json { writes_null = true }

// Returns none after the handover, or if the birthday is after the year 9999.
pub fn next(policy: Policy, account: Account, today: Date) -> Transition? {
  spec band_today = policy.band(account, today)

  // Nothing changes before the listed day.
  claim every day: Date {
    if day_key(day) >= day_key(today)
        and not (result is some(listed) and day_key(day) >= day_key(listed.on)) {
      policy.band(account, day) == band_today
    }
  }

  // On that day, what ends is just what's listed.
  claim if result is some(listed) {
    day_key(listed.on) > day_key(today)
      and listed.band == policy.band(account, listed.on)
      and listed.is_handover == policy.is_handed_over(account, listed.on)
  }

  claim if result is some(listed) {
    every control: Control {
      listed.controls_ending.has(control)
        == (has_control(band_today, control) and not has_control(listed.band, control))
    }
  }

  claim if result is some(listed) {
    every view: View {
      listed.views_ending.has(view)
        == (has_view(band_today, view) and not has_view(listed.band, view))
    }
  }

  current = try policy.band(account, today)
  band = copy policy.plan.bands.get(policy.plan.band_index(account.born, today) + 1)
  age = band?.from_age else policy.plan.handover_age
  Transition {
    on: try birthday(account.born, age),
    age,
    controls_ending: Control.all.filter(
      it => current.controls.has(it) and not has_control(band, it)
    ),
    views_ending: View.all.filter(it => current.views.has(it) and not has_view(band, it)),
    is_handover: band is none,
    band,
  }
}

// Whether all that ends between two bands, and the handover if that's the second, is listed by
// `day`.
spec fn warns_of(listed: [Transition], from: Band?, to: Band?, day: Date) -> Bool {
  (every control: Control {
    if has_control(from, control) and not has_control(to, control) {
      any it in listed {
        day_key(it.on) <= day_key(day) and it.controls_ending.has(control)
      }
    }
  })
    and (every view: View {
      if has_view(from, view) and not has_view(to, view) {
        any it in listed { day_key(it.on) <= day_key(day) and it.views_ending.has(view) }
      }
    })
    and if from is not none and to is none {
      any it in listed { day_key(it.on) <= day_key(day) and it.is_handover }
    }
}

// All of them, up to the handover.
pub fn upcoming(policy: Policy, account: Account, today: Date) -> List<Transition> {
  // Whatever guardians have today and lack on a later day is listed, for that day or an earlier
  // one.
  claim every later: Date {
    if day_key(later) >= day_key(today) {
      warns_of(result, policy.band(account, today), policy.band(account, later), later)
    }
  }

  var found = List<Transition>(), day = today
  while next(policy, account, day) is some(transition) {
    invariant warns_of(found, policy.band(account, today), policy.band(account, day), day)
    invariant every later: Date {
      if day_key(today) <= day_key(later) < day_key(day) {
        warns_of(found, policy.band(account, today), policy.band(account, later), later)
      }
    }

    day = transition.on
    found.push(transition)
  }

  found
}
