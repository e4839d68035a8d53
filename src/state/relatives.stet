// Each guardian's invitations and refusals of relatives, and the record of when a refusal ended.
part of state

// What this guardian of the reader has stored about a member, if anything.
pub spec fn State.stance(self, reader: Str, guardian: Str, member: Str) -> Stance? {
  (try @guardians.row((reader, guardian))).relatives.get(member)
}

fn State.stances_on(self, reader: Str, member: Str, now: Moment) -> List<Stance> {
  // No guardian's stance is left out, and none is made up.
  claim every id: Text {
    if @is_child(reader, now) and @stance(reader, id, member) is some(stance) { result.has(stance) }
  }

  claim every stance in result {
    any id: Text { @stance(reader, id, member) == stance }
  }

  @guardians_of(reader, now).filter_map(((_, guardian)) => guardian.relatives.get(member))
}

// Whether a guardian's invitation of this member is running, even if the other has refused them.
pub fn State.is_invited(self, reader: Str, member: Str, now: Moment) -> Bool {
  @stances_on(reader, member, now).any(stance => stance.open_since(now) is not none)
}

// When this member's invitation to read along began, or none if they may not now.
pub fn State.reading_along_since(self, reader: Str, member: Str, now: Moment) -> Moment? {
  // If I've refused someone, they're out, whatever the other household says.
  claim every id: Text {
    if @stance(reader, id, member) is some(:refused) { result is none }
  }

  // Nobody reads along without an invitation that's running, or from before it began.
  claim if result is some(since) {
    @band(reader, now) is some(band) and band.controls.has(:read_along) and any id: Text {
      @stance(reader, id, member) is some(:invited(window))
        and window.from == since
        and since <= now < window.until
    }
  }

  // If nobody has refused them, either guardian's invitation is enough.
  claim if @band(reader, now) is some(band)
      and band.controls.has(:read_along)
      and every id: Text { @stance(reader, id, member) is not some(:refused) } {
    every id: Text {
      if @stance(reader, id, member) is some(:invited(window))
          and window.from <= now < window.until {
        result is some(since) and since <= window.from
      }
    }
  }

  band = try @band(reader, now)
  if not band.controls.has(:read_along) { return none }
  read_along.reading_since(@stances_on(reader, member, now), now)
}

// Edits a guardian's invitations and refusals.
pub fn State.edit_relatives(
  edit self,
  reader: Str,
  guardian: Str,
  now: Moment,
  change: fn(edit Map<Text, Stance>),
) {
  var relatives = @guardians.get((reader, guardian))?.relatives else panic("a guardian has a row")
  change(edit relatives)
  @end_refusals(reader, guardian, relatives, now)
  @edit_guardian(reader, guardian, own => { own.relatives = relatives })
}

// Records the end of each of this guardian's refusals that isn't among the stances that they keep.
fn State.end_refusals(edit self, reader: Str, guardian: Str, kept: Map<Text, Stance>, now: Moment) {
  own = @guardians.get((reader, guardian))?.relatives else return
  lifted = own.keys().filter(id => own.get(id) == :refused and kept.get(id) != :refused)
  put_for_each(edit @ended_refusals, reader, lifted, @refusal_ending(reader, now))
}

// What's recorded of a refusal that ends now.
pub fn State.refusal_ending(self, reader: Str, now: Moment) -> EndedRefusal {
  EndedRefusal { at: now, next_reading: numbered.next(@shared_readings, reader) }
}

inline fn keep_relatives(before: State, after: State, edit tx: Tx) {
  dated_rightly = tx.keeps_rule(
    "a relative is invited from now on, and for a while",
    after.guardians.all_changes(before.guardians, (_, was, is_now) => {
      guardian = is_now else return true
      guardian.relatives.all(
        (id, stance) => read_along.may_follow(was?.relatives.get(id), stance, tx.now)
      )
    }),
  )
  proved require dated_rightly

  ends_are_recorded = tx.keeps_rule(
    "a refusal's end is recorded",
    after.guardians.all_changes(before.guardians, ((reader, _), was, is_now) => {
      guardian = was else return true
      has_left(after, tx, reader) or guardian.relatives.all((id, stance) => {
        stance is not :refused
          or is_now?.relatives.get(id) == :refused
          or after.ended_refusals.get((reader, id)) == before.refusal_ending(reader, tx.now)
      })
    }),
  )
  proved require ends_are_recorded

  ends_stay = tx.keeps_rule(
    "only the end of a later refusal replaces one",
    after.ended_refusals.all_changes(before.ended_refusals, ((reader, id), _, is_now) => {
      ended = is_now else return has_left(after, tx, reader)
      ended == before.refusal_ending(reader, tx.now)
        and before.guardians.get((reader, tx.user_id))?.relatives.get(id) == :refused
    }),
  )
  proved require ends_stay
}
