// A reader's guardians, and what their choices let the reader open.
part of state

// Each guardian's id and row. There are none after the handover.
pub fn State.guardians_of(self, reader: Str, now: Moment) -> List<(Text, Guardian)> {
  claim every id: Text {
    if @is_child(reader, now) and @guardians.row((reader, id)) is some(guardian) {
      any found in result { found.0 == id and identical(found.1, guardian) }
    }
  }

  claim every found in result {
    @is_child(reader, now) and identical(@guardians.row((reader, found.0)), some(found.1))
  }

  if not @is_child(reader, now) { return [] }
  @guardians.all().under(reader).to_list().map((((_, id), guardian)) => (id, guardian))
}

pub fn State.households(self, reader: Str, now: Moment) -> Households {
  claim result.band == @band(reader, now)

  // Each guardian of a child is there with their own choices, and nobody else is.
  claim every id: Text {
    if @is_child(reader, now) and @guardians.row((reader, id)) is not none { result.ids.has(id) }
  }

  claim every i in 0..result.ids.size {
    @guardians.row((reader, result.ids[i])) is some(row)
      and identical(row.choices, result.choices[i])
  }

  guardians = @guardians_of(reader, now)
  Households {
    band: @band(reader, now),
    ids: guardians.map(((id, _)) => id),
    choices: guardians.map(((_, guardian)) => guardian.choices),
  }
}

// Whether every guardian of the reader has accepted an exception.
spec fn State.all_accept(self, reader: Str, is_accepted: fn(Exceptions) -> Bool) -> Bool {
  every id: Text {
    if @guardians.row((reader, id)) is some(guardian) { is_accepted(guardian.choices.accepted) }
  }
}

// Whether a title is within one guardian's limits, or has their approval or everyone's exception.
spec fn State.is_allowed_by(
  self,
  own: Choices,
  reader: Str,
  band: Band,
  id: Slug,
  title: Title,
) -> Bool {
  level_is_fine = not band.controls.has(:level)
    or (if own.limits.max_level is some(highest) { title.level <= highest } else { true })
    or @all_accept(reader, it => it.max_level is some(top) and title.level <= top)
  topics_are_fine = not band.controls.has(:topics) or every topic in title.topics {
    not own.limits.blocked_topics.has(topic) or @all_accept(reader, it => it.topics.has(topic))
  }

  level_is_fine and topics_are_fine
    or own.approved.has(id)
    or @all_accept(reader, it => it.titles.has(id))
}

// Why the reader may not open a title now, or none if they may.
pub fn State.why_closed(self, reader: Str, id: Slug, title: Title, now: Moment) -> ClosedReason? {
  claim if not @is_child(reader, now) { result is none }

  // For a child, the band and every guardian who is stored have to allow it, and that's enough.
  claim if @band(reader, now) is some(band) {
    (result is none)
      == (choices.fits_band(band, title) and every guardian: Text {
        if @guardians.row((reader, guardian)) is some(row) {
          @is_allowed_by(row.choices, reader, band, id, title)
        }
      })
  }

  @households(reader, now).why_closed(id, title)
}

pub fn State.edit_guardian(edit self, reader: Str, guardian: Str, change: fn(edit Guardian)) {
  if not @guardians.update((reader, guardian), change) { panic("a guardian has a row") }
}

pub fn State.remove_guardian(edit self, reader: Str, guardian: Str, now: Moment) {
  @end_refusals(reader, guardian, Map(), now)
  @guardians.remove((reader, guardian))
  @invitations.remove(reader)  // If there's one, this guardian was the only one, and sent it.
  drop_declines(edit @requests, reader, guardian)
}

inline fn keep_guardians(before: State, after: State, edit tx: Tx) {
  own_row = tx.keeps_rule(
    "a guardian joins by invitation, and acts only for themselves",
    after.guardians.all_changes(before.guardians, ((reader, guardian), was, is_now) => {
      if is_now is none { return guardian == tx.user_id or has_left(after, tx, reader) }
      is_invited = before.invitations.get(reader)?.invitee == guardian
      guardian == tx.user_id and before.is_child(reader, tx.now) and (was is not none or is_invited)
    }),
  )
  proved require own_row

  invited_rightly = tx.keeps_rule(
    "a guardian invites the second, or a reader their first",
    after.invitations.all_changes(before.invitations, (reader, _, is_now) => {
      is_now is none or may_invite(after, tx, reader)
    }),
  )
  proved require invited_rightly

  at_most_two = after.guardians.all_changes(before.guardians, ((reader, _), _, _) => {
    after.guardians.count_under(reader) <= max_guardians
  })

  tx.guard_rule("a reader has at most two guardians", at_most_two)
}

fn may_invite(state: State, tx: Tx, reader: Str) -> Bool {
  count = state.guardians.count_under(reader)
  state.is_child(reader, tx.now)
    and count < max_guardians
    and (state.guardians.has((reader, tx.user_id)) or count == 0 and tx.user_id == reader)
}
