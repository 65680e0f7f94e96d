// Reports on a stretch of an encoded run. It starts at the stretch's first sample, and only goes as
// far each way as an entry that touches the stretch could. No block is read twice.

import ../codec/frames { Unreadable, header_size }
import ../codec/lookup { Walker }
import ./criteria { Criteria }
import ./entries { Entry }
import ./grouper { Grouper, joins }
import ./window { Window }

// A stretch that shares no point with the run. An empty report would pass it off as sound track.
pub data OutsideRun { from: Int, to: Int }

OutsideRun is Shown {
  fn text(self) -> Text {
    reason = if @from > @to { "is backward" } else { "is outside the run" }
    "the stretch from {@from} to {@to} {reason}"
  }
}

pub fn read_report<E>(
  criteria: Criteria,
  run_size: Size,
  from: Int,
  to: Int,
  read_at: fn(Size, Size) -> List<u8> fails E,
  visit: fn(Entry) fails E,
) fails E | Unreadable | OutsideRun {
  // Whatever the file holds, nothing past its end is asked for.
  claim before lookup.read(offset, size, _, _) { offset + size <= run_size }

  var walker = Walker.at_end(run_size, read_at)
  if from > to { fail OutsideRun { from, to } }
  walker.seek(from, read_at)
  var onward = Scan { walker, window: Window.new(criteria) }
  onward.read_ahead(read_at)
  start = onward.window.here() else fail OutsideRun { from, to }
  var backward = Scan { walker, window: onward.window }
  backward.read_behind(read_at)
  onward.window = backward.window
  is_before_run = backward.window.previous() is none and to < start.sample.distance
  if is_before_run { fail OutsideRun { from, to } }

  // A defect from before the stretch only touches it by joining a later place. So those places come
  // first, and then only what's found there is followed back. No entry can end among them.
  var grouper = Grouper.new(criteria)
  if backward.window.previous() is some(before) {
    while onward.window.here() is some(place) and joins(before, place, criteria.joining_distance) {
      decreases onward.room_ahead()
      invariant onward.walker.last.offset == run_size - header_size

      _ = grouper.add_later(onward.window)
      onward.move_on(read_at)
    }

    follow_back(backward, edit grouper, read_at)
  }

  while onward.window.here() is some(place) {
    decreases onward.room_ahead()
    invariant onward.walker.last.offset == run_size - header_size

    give(grouper.add_later(onward.window), from, to, visit)
    if place.sample.distance > to and not grouper.has_open_defect(begun_by: to) { return }
    onward.move_on(read_at)
  }

  give(grouper.last_entries(), from, to, visit)
}

// Extends each open defect to its true start.
fn follow_back<E>(
  take scan: Scan,
  edit grouper: Grouper,
  read_at: fn(Size, Size) -> List<u8> fails E,
) fails E | Unreadable {
  if not grouper.has_open_defect() { return }
  while scan.window.previous() is not none {
    decreases scan.room_behind()

    scan.window.move_back()
    if not grouper.add_earlier(scan.window) { return }
    scan.read_behind(read_at)
  }
}

fn give<E>(ready: [Entry], from: Int, to: Int, visit: fn(Entry) fails E) fails E {
  for entry in ready {
    if entry.touches(from, to) { visit(entry) }
  }
}

// A window, and a walker at the end of it that leads.
data Scan { walker: Walker, window: Window }

fn Scan.room_ahead(self) -> u64 { u64(@window.count_left()) + @walker.room_ahead() }
fn Scan.room_behind(self) -> u64 { u64(@window.count_before()) + @walker.room_behind() }

fn Scan.move_on<E>(edit self, read_at: fn(Size, Size) -> List<u8> fails E) fails E | Unreadable {
  require @window.here() is not none
  claim if succeeds { @room_ahead() < (old self).room_ahead() }

  @window.move_on()
  @read_ahead(read_at)
}

fn Scan.read_ahead<E>(edit self, read_at: fn(Size, Size) -> List<u8> fails E) fails E | Unreadable {
  claim @walker.last.offset == old @walker.last.offset
  claim if succeeds { @room_ahead() <= (old self).room_ahead() }

  while @window.needs_later() and @walker.later(read_at) is some(sample) {
    decreases @walker.room_ahead()

    @window.add_later(sample)
  }
}

fn Scan.read_behind<E>(edit self, read_at: fn(Size, Size) -> List<u8> fails E)
    fails E | Unreadable {
  claim @walker.last.offset == old @walker.last.offset
  claim if succeeds { @room_behind() <= (old self).room_behind() }

  while @window.needs_earlier() and @walker.earlier(read_at) is some(sample) {
    @window.add_earlier(sample)
  }
}
