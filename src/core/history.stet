// What a reading leaves behind, and how much of that others may see.
import json { Json }
import ./bands { Band }
import ./titles { Slug }

// The reader's own record of opening a title.
pub data Reading { title: Slug, at: Moment, is_private: Bool }

// The copy that others may be shown. Private reading has none, so no later change of bands can
// reveal it. `shows_time` does the same for the time.
pub data SharedReading { title: Slug, at: Moment, shows_time: Bool }

// The copy to keep of a title that's opened now, or none if this is a private period.
pub fn to_share(band: Band?, is_private_time: Bool, title: Slug, now: Moment) -> SharedReading? {
  claim (result is none) == (is_private_time or not (band is some(b) and b.views.has(:titles)))
  claim if result is some(shared) and band is some(b) {
    shared.title == title and shared.at == now and shared.shows_time == b.views.has(:times)
  }

  current = try band
  if is_private_time or not current.views.has(:titles) { return none }
  SharedReading { title, at: now, shows_time: current.views.has(:times) }
}

pub data Seen { title: Slug, at: Moment? }
pub Seen is Json { writes_null = true }

// A view that ends takes the older reading with it, so this goes by the reader's band today too.
pub fn seen(reading: SharedReading, band: Band?) -> Seen? {
  claim (result is not none) == (band is some(b) and b.views.has(:titles))
  claim if result is some(shown) and band is some(b) {
    shown.title == reading.title
      and (shown.at is not none) == (reading.shows_time and b.views.has(:times))
  }

  current = try band
  if not current.views.has(:titles) { return none }
  shows_time = reading.shows_time and current.views.has(:times)
  Seen { title: reading.title, at: if shows_time { reading.at } else { none } }
}
