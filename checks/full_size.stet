// Checks and times the package at full size: a gigabyte summed, and a hundred million patches.
// test/full_size.sh runs it.

import /deferred { max_run }
import /message
import /plain
import /relaysum { Checksum, modulus }
import /rows
import /support/timing { check, compare_times, in_time }

const gigabyte = 1 << 30
const patch_count = 100_000_000

// How many times each of two sizes is timed, when they're compared.
const turns = 300

// From the largest sums, a run of 255s comes as close to overflow as anything can.
fn sum_largest_bytes() {
  bytes = List.filled(gigabyte, u8(255))
  largest = Checksum { low: modulus - 1, high: modulus - 1 }
  fast = in_time("summing a gigabyte of 255s", () => largest.extended(bytes))
  check(fast == plain.extended(largest, bytes), "a gigabyte of 255s has the plain sums")
  check(relaysum.sum(bytes) == relaysum.empty.extended(bytes), "the cores agree with one thread")

  past_one_run = bytes[..max_run + 1]
  check(
    largest.extended(past_one_run) == plain.extended(largest, past_one_run),
    "one byte more than a run has the plain sums",
  )
}

fn varied_bytes(size: Size) -> List<u8> {
  List.filled_by(size, i => u8.wrap((u64(i) *% 0x9e37_79b9_7f4a_7c15) >> 56))
}

// Tests run vector code a lane at a time, so each size is tried here with the real instructions.
fn sum_and_patch_every_size() {
  max_size = rows.block_size + rows.max_stretch
  varied = varied_bytes(max_size)
  full = List.filled(max_size, u8(255))
  for size in 0..=max_size {
    (before, after) = (plain.sum(varied[..size]), plain.sum(full[..size]))
    check(relaysum.sum(varied[..size]) == before, "varied bytes of every size have the plain sums")
    check(relaysum.sum(full[..size]) == after, "255s of every size have the plain sums")
    check(
      before.patched(varied[..size], full[..size], 0, size) == after
        and after.patched(full[..size], varied[..size], 0, size) == before,
      "a patch of every size gives the plain sums",
    )
  }
}

// Rewrites four-byte fields all over the message, and then sums it afresh.
fn sum_and_patch_varied_bytes() {
  var bytes = varied_bytes(gigabyte)
  var checksum = in_time("summing a gigabyte of varied bytes", () => relaysum.sum(bytes))
  check(checksum == plain.sum(bytes), "a gigabyte of varied bytes has the plain sums")

  in_time("a hundred million patches to a gigabyte", () => {
    for i in 0..patch_count {
      at = i * 10
      field = u32(i).be_bytes()
      checksum = checksum.patched(bytes[at..at + 4], field, at, bytes.size)
      bytes[at..at + 4].copy_from(field)
    }
  })

  check(checksum == relaysum.sum(bytes), "the patched checksum is the fresh one")
}

// A message can only make so many hops, so it gets its first header back for each trip.
fn relay_many_times(payload_size: Size) {
  hops_per_trip = 50_000
  var bytes = message.seal(varied_bytes(payload_size))
  header = copy bytes[..message.header_size]
  in_time("a hundred million hops with a payload of {payload_size.with_commas()} bytes", () => {
    for _ in 0..patch_count / hops_per_trip {
      bytes[..message.header_size].copy_from(header)
      for _ in 0..hops_per_trip { message.relay(edit bytes) }
    }
  })

  check(message.open(bytes).hops == hops_per_trip, "every hop is counted")
}

// The tag is longer than a run, and its bytes are the largest.
fn add_long_tag() {
  tag = List.filled(gigabyte, u8(255))
  var bytes = message.seal("hi")
  in_time("adding a tag of a gigabyte", () => message.relay_with_tag(edit bytes, tag))
  check(message.open(bytes).payload[2..] == tag, "a tag of a gigabyte arrives")
}

// This would take hours if each relay summed or copied the message.
fn tag_on_every_hop() {
  tag_size = 1000
  whole = varied_bytes(gigabyte + message.max_hops * tag_size)
  var bytes = message.seal(whole[..gigabyte])
  in_time("65,535 tags of a kilobyte on a gigabyte", () => {
    for tag in whole[gigabyte..].chunks(tag_size) { message.relay_with_tag(edit bytes, tag) }
  })

  contents = message.open(bytes)
  check(contents.hops == message.max_hops and contents.payload == whole, "every tag arrives")
}

// A relay doesn't look for damage, so any bytes will do after a real header.
fn hops_cost_the_same() {
  var bytes = List.filled(gigabyte, u8(0))
  header = message.seal("")
  compare_times("50,000 hops", 32, gigabyte, "bytes", turns, size => {
    bytes[..message.header_size].copy_from(header)
    for _ in 0..50_000 { message.relay(edit bytes[..size]) }
  })
}

// Each message keeps its spare room from one turn to the next, so this leaves out growing the list.
fn tags_cost_the_same() {
  var small = List.filled(32, u8(0)), large = List.filled(gigabyte, u8(0))
  header = message.seal("")
  compare_times("50,000 tags", 32, gigabyte, "bytes", turns, size => {
    edit bytes = if size == gigabyte { large } else { small }
    bytes.truncate(size)
    bytes[..message.header_size].copy_from(header)
    for _ in 0..50_000 { message.relay_with_tag(edit bytes, ";r1") }
  })
}

// There's a field here for each way of patching. A patch is only told the message's size, so the
// large message can be the largest that it accepts.
fn patches_cost_the_same() {
  bytes = varied_bytes(1024)
  var checksum = relaysum.empty
  for field_size in [2, 8, 100] {
    for large in [gigabyte, 1 << 56] {
      compare_times("20,000 patches of {field_size} bytes", 1024, large, "bytes", turns, size => {
        for i in 0..20_000 {
          at = i % 512
          old_bytes = bytes[at..at + field_size]
          checksum = checksum.patched(old_bytes, bytes[..field_size], at, size)
        }
      })
    }
  }

  // Using the answer keeps the compiler from leaving the patches out.
  Console.print("they end at {checksum.bits()}")
}

fn main() {
  sum_and_patch_every_size()
  sum_largest_bytes()
  sum_and_patch_varied_bytes()
  relay_many_times(16)
  relay_many_times(gigabyte)
  add_long_tag()
  tag_on_every_hop()
  hops_cost_the_same()
  tags_cost_the_same()
  patches_cost_the_same()
}
