// Reports on a stretch of an encoded run. It starts at the stretch's first sample, and only goes as
// far each way as an entry that touches the stretch could. No block is read twice.

import ../codec/frames { Unreadable, header_size }
import ../codec/lookup { Walker }
import ./criteria { Criteria }
import ./entries { Entry }
import ./grouper { Grouper, joins }
import ./window { Place, Window }

// A stretch that shares no point with the run. An empty report would pass it off as sound track.
pub data OutsideRun { from: Int, to: Int }

OutsideRun is Shown {
  fn text(self) -> Text {
    reason = if @from > @to { "is backward" } else { "is outside the run" }
    "the stretch from {@from} to {@to} {reason}"
  }
}

pub fn read_report<E>(
  criteria: Criteria,
  run_size: Size,
  from: Int,
  to: Int,
  read_at: fn(Size, Size) -> List<u8> fails E,
  visit: fn(Entry) fails E,
) fails E | Unreadable | OutsideRun {
  // Whatever the file holds, nothing past its end is asked for.
  claim before lookup.read(offset, size, _, _) { offset + size <= run_size }

  start = locate_stretch(criteria, run_size, from, to, read_at) else fail OutsideRun { from, to }
  var onward = Scan { walker: take start.ahead, window: start.window }
  var grouper = Grouper.new(criteria)

  // A defect from before the stretch only touches it by joining a later place. So those places come
  // first, and then only what's found there is followed back.
  if start.window.previous() is some(before) {
    catch_up(edit onward, edit grouper, before, read_at)
    follow_back(
      Scan { walker: take start.behind, window: take start.window },
      edit grouper,
      read_at,
    )
  }

  report_rest(onward, grouper, from, to, read_at, visit)
}

// A window at the first sample that isn't before the stretch, and a walker at each end of it.
data Start { window: Window, behind: Walker, ahead: Walker }

// Returns none if the stretch shares no point with the run. It reads no more once it knows that, so
// damage further off doesn't get in the way of the refusal.
fn locate_stretch<E>(
  criteria: Criteria,
  run_size: Size,
  from: Int,
  to: Int,
  read_at: fn(Size, Size) -> List<u8> fails E,
) -> Start? fails E | Unreadable {
  claim if succeeds and result is some(start) {
    start.behind.last.offset == run_size - header_size
      and start.ahead.last.offset == run_size - header_size
  }

  var ahead = Walker.at_end(run_size, read_at)
  if from > to { return none }

  ahead.seek(from, read_at)
  var behind = copy ahead, window = Window.new(criteria)
  read_ahead(edit window, edit ahead, read_at)
  first = window.here() else return none  // The run ends before the stretch.

  read_behind(edit window, edit behind, read_at)
  begins_after_stretch = window.previous() is none and to < first.sample.distance
  if begins_after_stretch { return none }
  Start { window, behind, ahead }
}

// Judges the places that the one just before the stretch could join. No entry can end among them.
fn catch_up<E>(
  edit scan: Scan,
  edit grouper: Grouper,
  before: Place,
  read_at: fn(Size, Size) -> List<u8> fails E,
) fails E | Unreadable {
  claim scan.walker.last.offset == old scan.walker.last.offset

  while scan.window.here() is some(place)
      and joins(before, place, grouper.criteria.joining_distance) {
    decreases room_ahead(scan.window, scan.walker)

    _ = grouper.add_later(scan.window)
    scan.move_on(read_at)
  }
}

// Extends each open defect to its true start.
fn follow_back<E>(
  take scan: Scan,
  edit grouper: Grouper,
  read_at: fn(Size, Size) -> List<u8> fails E,
) fails E | Unreadable {
  if not grouper.has_open_defect() { return }
  while scan.window.previous() is not none {
    decreases room_behind(scan.window, scan.walker)

    scan.window.move_back()
    if not grouper.add_earlier(scan.window) { return }
    read_behind(edit scan.window, edit scan.walker, read_at)
  }
}

// Goes on until no more entries can touch the stretch, and gives `visit` those that do.
fn report_rest<E>(
  take scan: Scan,
  take grouper: Grouper,
  from: Int,
  to: Int,
  read_at: fn(Size, Size) -> List<u8> fails E,
  visit: fn(Entry) fails E,
) fails E | Unreadable {
  while scan.window.here() is some(place) {
    decreases room_ahead(scan.window, scan.walker)

    give(grouper.add_later(scan.window), from, to, visit)
    if place.sample.distance > to and not grouper.has_open_defect(begun_by: to) { return }
    scan.move_on(read_at)
  }

  give(grouper.last_entries(), from, to, visit)
}

fn give<E>(ready: [Entry], from: Int, to: Int, visit: fn(Entry) fails E) fails E {
  for entry in ready {
    if entry.touches(from, to) { visit(entry) }
  }
}

// A window, and a walker at the end of it that leads.
data Scan { walker: Walker, window: Window }

fn Scan.move_on<E>(edit self, read_at: fn(Size, Size) -> List<u8> fails E) fails E | Unreadable {
  require @window.here() is not none
  claim if succeeds {
    room_ahead(@window, @walker) < room_ahead(old @window, old @walker)
  }

  @window.move_on()
  read_ahead(edit @window, edit @walker, read_at)
}

// Fills the window from a walker that's at its later end.
fn read_ahead<E>(
  edit window: Window,
  edit walker: Walker,
  read_at: fn(Size, Size) -> List<u8> fails E,
) fails E | Unreadable {
  claim walker.last.offset == old walker.last.offset
  claim if succeeds {
    room_ahead(window, walker) <= room_ahead(old window, old walker)
  }

  while window.needs_later() and walker.later(read_at) is some(sample) {
    decreases walker.room_ahead()

    window.add_later(sample)
  }
}

// The same at its earlier end.
fn read_behind<E>(
  edit window: Window,
  edit walker: Walker,
  read_at: fn(Size, Size) -> List<u8> fails E,
) fails E | Unreadable {
  claim walker.last.offset == old walker.last.offset
  claim if succeeds {
    room_behind(window, walker) <= room_behind(old window, old walker)
  }

  while window.needs_earlier() and walker.earlier(read_at) is some(sample) {
    window.add_earlier(sample)
  }
}

// Bounds on how far the window can still move each way, which show that the loops end.
fn room_ahead(window: Window, walker: Walker) -> u64 {
  u64(window.count_left()) + walker.room_ahead()
}

fn room_behind(window: Window, walker: Walker) -> u64 {
  u64(window.count_before()) + walker.room_behind()
}
