// Times a Decoder on a long run, with a queue that only takes one block in each push.

import trackgeo { Decoder, Encoder, Sample }
import ../demo/line { Train, samples_per_km }

const run_length = 2500 * samples_per_km

data QueueFull {}

type Queue { room: Int = 0, samples_taken: Int = 0 }

fn Queue.accept(edit self, block: [Sample]) fails QueueFull {
  if @room == 0 { fail QueueFull {} }
  @room -= 1
  for sample in block {
    if sample.distance != 250 * @samples_taken { panic("sample {@samples_taken} is out of place") }
    @samples_taken += 1
  }
}

// Makes room for this many blocks, and says whether that was enough for the push.
fn Queue.fill(edit self, room: Int, edit decoder: Decoder, bytes: [u8]) -> Bool {
  @room = room
  decoder.push(bytes, block => @accept(block)) catch QueueFull(_) { return false }
  true
}

// It retries with the next piece while there is one, and then with no bytes.
fn time_to_decode(file: [u8], piece_size: Size, room: Int) -> Duration {
  start = Clock.monotonic()
  var decoder = Decoder.new(), queue = Queue {}, is_done = false
  for piece in file.chunks(piece_size) { is_done = queue.fill(room, edit decoder, piece) }
  while not is_done { is_done = queue.fill(room, edit decoder, []) }
  decoder.finish()
  if queue.samples_taken != run_length { panic("{queue.samples_taken} samples came back") }
  Clock.monotonic() - start
}

fn main() {
  var train = Train.new(1), encoder = Encoder.new(line.profile()), file = List<u8>()
  for _ in 0..run_length by 400 {
    file += encoder.push(train.measure(400))
    file += encoder.flush()
  }

  file += encoder.finish()
  for piece_size in [file.size, 4096, 450] {
    // Other scripts run beside this one, so it takes the best of three times.
    var smooth = 1h, retried = 1h
    for _ in 0..3 {
      smooth = min(smooth, time_to_decode(file, piece_size, room: Int.max_value()))
      retried = min(retried, time_to_decode(file, piece_size, room: 1))
    }

    Console.print("pieces of {piece_size} bytes took {smooth}, and {retried} with failures")
    if retried > smooth * 5 { panic("that's too slow") }
  }
}
