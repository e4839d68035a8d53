// Reads that go by the date. A change of bands counts from when it's made, but a read sees it only
// once it's on disk. If midnight passes in between, the old bands could show a handover that the
// new ones prevent, so such a read waits for the save. A write needn't, since it sees every change
// before it.
import backoff
import error
import system
import tasks
import time
import server/http { Response }
import server/rules
import ./state { database }

const changed = tasks.Notify.new()

pub locked port BandSaves = Saves { begin, end, abandon, abandoned, any_began_before }

// A save is abandoned if its request has ended without learning whether it was saved.
data Save { began: Moment, is_abandoned: Bool = false }

// The changes of bands that may still reach the disk.
pub type Saves { running: Map<tasks.Notify, Save> = Map() }

pub fn Saves.new() -> Saves { Saves {} }

fn Saves.begin(edit self, key: tasks.Notify, began: Moment) { @running[key] = Save { began } }

fn Saves.end(edit self, key: tasks.Notify) {
  _ = @running.swap_remove(key)
  changed.wake_all()
}

fn Saves.abandon(edit self, key: tasks.Notify) {
  edit save = @running.get(key) else return
  save.is_abandoned = true
  changed.wake_all()
}

fn Saves.abandoned(self) -> tasks.Notify? {
  @running.filter_map((key, save) => if save.is_abandoned { some(key) } else { none }).first()
}

fn Saves.any_began_before(self, moment: Moment) -> Bool {
  @running.any((_, save) => save.began < moment)
}

unique type Saving { key: tasks.Notify } cleanup BandSaves.abandon(key)

// The time, once every change of bands from an earlier day is on disk. One that's made on the same
// day takes back no handover, so there's no need to wait for it. Read the state after calling this.
pub fn now() -> Moment {
  loop {
    moment = Clock.now()
    midnight = time.date(moment).start_of_day()
    if not BandSaves.any_began_before(midnight) { return moment }
    if not changed.wait_until(forever, () => not BandSaves.any_began_before(midnight)) {
      fail error.unavailable("new age bands are being saved")
    }
  }
}

// Runs a write that changes the bands.
pub fn save_bands(write: fn() -> Response fails error.Error) -> Response {
  saving = Saving { key: tasks.Notify.new() }
  BandSaves.begin(saving.key, Clock.now())
  response = write() catch e {
    if e.had_no_effect() { BandSaves.end(saving.key) }
    fail e
  }

  BandSaves.end(saving.key)
  response
}

// Runs in the background. Changes take effect in order, so once a later one has gone through, an
// abandoned one is on disk or never will be.
pub fn settle_abandoned() {
  while changed.wait_for_item(() => BandSaves.abandoned()) is :ok(key) {
    backoff.retry_any_failure(
      () => database.change(rules.no_caller(), (_, _) => {}),
      max_attempts: system.no_limit,
      max_delay: 1s,
    )
    BandSaves.end(key)
  }
}
