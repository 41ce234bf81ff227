// Times a conveyor's traffic, long sums and patches, as an ordinary caller would write them.
//
// Name some of `conveyor`, `sums` and `patches` to run only those. The answers go to standard
// output and the times to standard error, so that `stet profile` can compare two builds.

import random
import relaysum
import relaysum/message
import /support/noise { noise }
import /support/timing { timed }

const message_count = 10_000_000
const on_the_way = 1000
const relay_count = 48
const max_payload = 1500

const gigabyte = 1 << 30
const sum_count = 10
const piece_size = 64 * 1024

const patch_count = 100_000_000
const record_size = 64 * 1024
const max_field = 4096

// Sizes and places are drawn before the clock starts, and used in a cycle that's too long for the
// processor to learn.
const draw_count = 1 << 18

// A part of the noise that becomes a payload.
data Payload { from: u16, size: u16 }

// A part of the record, and where in the noise its new bytes are.
data Field { at: u16, size: u16, from: u16 }

fn run_conveyor() {
  source = noise((1 << 16) + max_payload, 1)
  var rng = random.new(2)
  payloads = List.filled_by(draw_count, _ => {
    size = if rng.below(10) < 9 { 8 + rng.below(193) } else { 201 + rng.below(max_payload - 200) }
    Payload { from: u16(rng.below(1 << 16)), size: u16(size) }
  })

  delivered = timed("conveyor", () => send_all(source, payloads))
  Console.print("conveyor: {delivered}")
}

// Returns the total of the hop counts and the payloads' sizes.
fn send_all(source: [u8], payloads: [Payload]) -> Int {
  var belt = List<List<u8>>(), delivered = 0
  for first in 0..message_count by on_the_way {
    for i in first..first + on_the_way {
      payload = payloads[i % draw_count]
      belt.push(message.seal(source[payload.from..Int(payload.from) + payload.size]))
    }

    for _ in 0..relay_count {
      for edit bytes in belt { message.relay(edit bytes) }
    }

    for bytes in belt {
      contents = message.open(bytes)
      delivered += contents.hops + contents.payload.size
    }

    belt.clear()
  }

  delivered
}

fn run_sums() {
  var bytes = noise(gigabyte, 3)
  whole = timed("whole sums", () => sum_many_times(edit bytes, all => relaysum.sum(all)))
  in_pieces = timed("sums in pieces", () => sum_many_times(edit bytes, all => sum_in_pieces(all)))
  Console.print("sums: {whole} {in_pieces}")
}

// A byte changes each time, so that no sum can be skipped.
fn sum_many_times(edit bytes: [u8], sum: fn([u8]) -> relaysum.Checksum) -> u64 {
  var digest: u64 = 0
  for round in 0..sum_count {
    bytes[0] = u8(round)
    digest = digest *% 31 +% sum(bytes).bits()
  }

  digest
}

fn sum_in_pieces(bytes: [u8]) -> relaysum.Checksum {
  var checksum = relaysum.empty
  for piece in bytes.chunks(piece_size) { checksum = checksum.extended(piece) }
  checksum
}

fn run_patches() {
  source = noise((1 << 16) + max_field, 4)
  var record = noise(record_size, 5), rng = random.new(6)
  fields = List.filled_by(draw_count, _ => {
    size = 1 + rng.below(if rng.below(1000) == 0 { max_field } else { 16 })
    at = rng.below(record_size - size + 1)
    Field { at: u16(at), size: u16(size), from: u16(rng.below(1 << 16)) }
  })

  checksum = timed("patches", () => patch_all(edit record, source, fields))
  if checksum != relaysum.sum(record) { panic("the patched checksum isn't the fresh one") }
  Console.print("patches: {checksum.bits()}")
}

fn patch_all(edit record: [u8], source: [u8], fields: [Field]) -> relaysum.Checksum {
  var checksum = relaysum.sum(record)
  for i in 0..patch_count {
    field = fields[i % draw_count]
    at = Int(field.at)
    new_bytes = source[field.from..Int(field.from) + field.size]
    checksum = checksum.patched(record[at..at + field.size], new_bytes, at, record.size)
    record[at..at + field.size].copy_from(new_bytes)
  }

  checksum
}

fn is_wanted(job: Str) -> Bool { Env.args().is_empty() or Env.args().any(arg => arg == job) }

fn main() {
  if is_wanted("conveyor") { run_conveyor() }
  if is_wanted("sums") { run_sums() }
  if is_wanted("patches") { run_patches() }
}
