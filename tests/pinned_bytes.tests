// Many different files would keep a run's promises, so no other test notices when the encoder makes
// another choice. These figures should only change when that's the purpose of an edit.

import crc
import trackgeo { BlockSize, Profile, Sample }
import ./examples

// It uses only whole numbers, and gets rougher and smoother, so that the step is tuned many times.
fn uneven_run() -> List<Sample> {
  List.filled_by(9000, i => {
    roughness = [300, 40, 5000][i / 1500 % 3]
    Sample { distance: 250 * i, left: i32(i * i % 9973 % roughness), right: i32(i * 7 % 200) }
  })
}

// The size and the checksum of its file.
fn fingerprint(profile: Profile, block_size: BlockSize) -> Text {
  bytes = trackgeo.encode(profile, uneven_run(), block_size)
  "{bytes.size} bytes, {crc.crc32c(0, bytes).hex(8)}"
}

test "the encoder writes the bytes that were pinned" {
  profile = Profile { height_tolerance: 250, formulas: examples.sag_formulas }
  expect fingerprint(profile, 4096) == "3516 bytes, aba96a27"
  expect fingerprint(profile, 700) == "3925 bytes, 2e31920f"
  expect fingerprint(profile, 32) == "32315 bytes, 0ed788b5"
  expect fingerprint(Profile { height_tolerance: 250 }, 4096) == "2598 bytes, e3f9771c"
  expect fingerprint(Profile { height_tolerance: 0 }, 4096) == "15584 bytes, c3a57616"
}
