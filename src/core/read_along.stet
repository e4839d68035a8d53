// When a relative may read along.

pub const max_days = 366

pub data Window { from: Moment, until: Moment }

// What one guardian has said about one relative.
pub type Stance = invited(Window) | refused

// When the last refusal of a relative ended, and the number that the next shared reading would get.
// Their view goes by that number, since the time can't tell apart what happened in one millisecond.
pub data EndedRefusal { at: Moment, next_reading: Int }

// Returns when the relative began to read along, or none if they may not now. One guardian's
// invitation is enough, unless the other refuses.
pub fn reading_since(stances: [Stance], now: Moment) -> Moment? {
  claim (result is not none)
    == (not stances.has(:refused) and any stance in stances {
      stance is :invited(window) and window.from <= now < window.until
    })

  claim if result is some(since) {
    any stance in stances {
      stance is :invited(window) and window.from == since and since <= now < window.until
    }
  }

  // Of two invitations that are running, the earlier one counts.
  claim every stance in stances {
    if result is some(since) and stance is :invited(window) and window.from <= now < window.until {
      since <= window.from
    }
  }

  if stances.has(:refused) { return none }
  stances.filter_map(stance => stance.open_since(now)).min()
}

pub fn Stance.open_since(self, now: Moment) -> Moment? {
  if self is :invited(window) and window.from <= now < window.until { window.from } else { none }
}

pub fn Stance.has_expired(self, now: Moment) -> Bool {
  self is :invited(window) and window.until <= now
}

// Whether a guardian may go from one stance on a relative to another. An invitation that's dated
// back would show the reading from before it.
pub fn may_follow(earlier: Stance?, stance: Stance, now: Moment) -> Bool {
  :invited(window) = stance else return true
  is_renewal =
    earlier is some(:invited(running)) and running.from == window.from and now < running.until
  earlier == stance or (window.from == now or is_renewal) and window.until <= now + 24h * max_days
}

// Whether going from one stance on a relative to another adds them to a guardian's list. An
// invitation that has run out may still be stored, but it's no longer on the list.
pub fn adds_to_list(earlier: Stance?, stance: Stance, now: Moment) -> Bool {
  listed = earlier else return true
  listed != stance and listed.has_expired(now)
}
