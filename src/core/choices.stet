// Each guardian's choices, and how they combine with an age band to say what may be opened.
import json { Json }
import time { Date }
import ./ages { day_key }
import ./bands { Account, Band, Policy, has_control }
import ./titles { Level, Slug, Title }

type SomeSlugs = Set<Slug> where it.size <= 500, "must have at most 500"

pub data Limits is Json { max_level: Level? = none, blocked_topics: SomeSlugs = Set() }

// The exceptions that one guardian accepts. Each counts only while every guardian accepts it.
pub data Exceptions is Json {
  titles: SomeSlugs = Set(),
  topics: SomeSlugs = Set(),
  max_level: Level? = none,
}

// `approved` has the titles that this guardian lets past their own limits.
pub data Choices {
  limits: Limits = Limits {},
  approved: Set<Slug> = Set(),
  accepted: Exceptions = Exceptions {},
}

// Leaves out the choices whose control the band doesn't have.
pub fn Choices.in_force(self, band: Band?) -> Choices {
  claim result.limits.max_level == if has_control(band, :level) { @limits.max_level } else { none }
  claim every topic: Slug {
    result.limits.blocked_topics.has(topic)
      == (has_control(band, :topics) and @limits.blocked_topics.has(topic))
  }

  var kept = copy self
  if not has_control(band, :level) {
    kept.limits.max_level = none
    kept.accepted.max_level = none
  }

  if not has_control(band, :topics) {
    kept.limits.blocked_topics = Set()
    kept.accepted.topics = Set()
  }

  if not has_control(band, :approvals) {
    kept.approved = Set()
    kept.accepted.titles = Set()
  }

  kept
}

pub type ClosedReason = band_level | band_topic | guardian_level | guardian_topic
pub ClosedReason is Json

fn is_over(level: Level, limit: Level?) -> Bool { limit is some(highest) and level > highest }

// Why a title may not be opened, or none if it may. `band` is none after the handover.
pub fn why_closed(band: Band?, guardians: [Choices], id: Slug, title: Title) -> ClosedReason? {
  claim if band is none { result is none }
  claim if band is some(current) {
    (result is none)
      == (fits_band(current, title)
        and every own in guardians { is_respected(own, current, guardians, id, title) })
  }

  claim (result is some(:band_level | :band_topic))
    == (band is some(current) and not fits_band(current, title))

  current = try band
  if is_over(title.level, current.max_level) { return :band_level }
  if title.topics.any(topic => current.blocked_topics.has(topic)) { return :band_topic }

  // What follows would say so too, but only after going through every topic.
  if is_excepted(guardians, id) { return none }
  if closes_by_level(guardians, band, guardians, id, title) { return :guardian_level }
  if closes_by_topic(guardians, band, guardians, id, title.topics) { :guardian_topic } else { none }
}

// Whether the limits of any of `objectors` close a title, even one that the band rules out. Here
// and below, they're one or all of `guardians`, who all have a say in an exception.
pub fn holds_up(
  objectors: [Choices],
  band: Band?,
  guardians: [Choices],
  id: Slug,
  title: Title,
) -> Bool {
  claim result
    == (band is some(current)
      and any own in objectors { not is_respected(own, current, guardians, id, title) })

  closes_by_level(objectors, band, guardians, id, title)
    or closes_by_topic(objectors, band, guardians, id, title.topics)
}

pub fn closes_by_level(
  objectors: [Choices],
  band: Band?,
  guardians: [Choices],
  id: Slug,
  title: Title,
) -> Bool {
  has_control(band, :level)
    and objectors.any(
      own => is_over(title.level, own.limits.max_level) and not own.approved.has(id)
    )
    and not guardians.all(each => each.accepted.max_level is some(top) and title.level <= top)
    and not is_excepted(guardians, id)
}

// This takes several topics and objectors, since a call for each slows the shelf by a third.
pub fn closes_by_topic(
  objectors: [Choices],
  band: Band?,
  guardians: [Choices],
  id: Slug,
  topics: [Slug],
) -> Bool {
  is_blocked = has_control(band, :topics) and topics.any(topic => {
    objectors.any(own => own.limits.blocked_topics.has(topic) and not own.approved.has(id))
      and not guardians.all(each => each.accepted.topics.has(topic))
  })

  is_blocked and not is_excepted(guardians, id)
}

fn is_excepted(guardians: [Choices], id: Slug) -> Bool {
  guardians.all(each => each.accepted.titles.has(id))
}

pub spec fn fits_band(band: Band, title: Title) -> Bool {
  (if band.max_level is some(highest) { title.level <= highest } else { true })
    and every topic in title.topics { not band.blocked_topics.has(topic) }
}

// Whether opening the title goes against none of the limits that one guardian still has.
pub spec fn is_respected(
  own: Choices,
  band: Band,
  guardians: [Choices],
  id: Slug,
  title: Title,
) -> Bool {
  level_is_fine = not band.controls.has(:level)
    or (if own.limits.max_level is some(highest) { title.level <= highest } else { true })
    or every each in guardians { each.accepted.max_level is some(top) and title.level <= top }
  topics_are_fine = not band.controls.has(:topics) or every topic in title.topics {
    not own.limits.blocked_topics.has(topic)
      or every each in guardians { each.accepted.topics.has(topic) }
  }

  level_is_fine and topics_are_fine
    or own.approved.has(id)
    or every each in guardians { each.accepted.titles.has(id) }
}

// If my choices alone would close a title, it's closed, whatever the other household chooses.
pub proof fn nobody_overrules_me(
  band: Band?,
  mine: Choices,
  theirs: Choices,
  id: Slug,
  title: Title,
) {
  claim if why_closed(band, [mine], id, title) is not none {
    why_closed(band, [mine, theirs], id, title) is not none
      and why_closed(band, [theirs, mine], id, title) is not none
  }
}

// The choices that I'm not shown make no difference to what my child may open.
pub proof fn hidden_choices_do_nothing(
  band: Band?,
  mine: Choices,
  theirs: Choices,
  id: Slug,
  title: Title,
) {
  claim why_closed(band, [mine.in_force(band)], id, title) == why_closed(band, [mine], id, title)
  claim why_closed(band, [mine.in_force(band), theirs.in_force(band)], id, title)
    == why_closed(band, [mine, theirs], id, title)
}

// A book that's open today is still open on any later day, if only time has passed.
pub proof fn growing_closes_nothing(
  policy: Policy,
  account: Account,
  today: Date,
  later: Date,
  guardians: [Choices],
  id: Slug,
  title: Title,
) {
  require day_key(today) <= day_key(later)
  claim if why_closed(policy.band(account, today), guardians, id, title) is none {
    why_closed(policy.band(account, later), guardians, id, title) is none
  }
}
