// Checks and times frames at full size. Name `largest` to try the largest frame instead, which
// takes about 13 GB of memory.

import random
import relaysum/frame
import relaysum/message
import relaysum/receiver { Receiver, Report }

const gigabyte = 1 << 30
const piece_size = 64 * 1024
const limit = 10_000_000

// "In seconds", with room for a slow machine.
const time_limit = 20s

data Tally { delivered: Int = 0, undelivered: Int = 0, passed_over: Int = 0 }

fn Tally.add(edit self, reports: [Report]) {
  for report in reports {
    if report.outcome is :delivered(_, _) { @delivered += 1 } else { @undelivered += 1 }
  }
}

fn check(holds: Bool, rule: Str) {
  if not holds { panic("this doesn't hold: {rule}") }
}

// Gives a new receiver `block` over and over, and then lets the line go quiet.
fn run(job: Str, block: [u8], repeats: Size, expected: Tally, max_piece: Size = piece_size) {
  start = Clock.monotonic()
  var line = Receiver.new(limit), tally = Tally {}
  for _ in 0..repeats {
    for piece in block.chunks(max_piece) { tally.add(line.receive(piece)) }
    check(Clock.monotonic() - start < time_limit, "{job} takes less than {time_limit}")
  }

  tally.add(line.quiet())
  tally.passed_over = line.passed_over
  elapsed = Clock.monotonic() - start
  Console.print("{job}: {elapsed}")
  check(elapsed < time_limit, "{job} takes less than {time_limit}")
  check(tally == expected, "{job} gives {expected}, and not {tally}")
}

fn noise(size: Size) -> List<u8> {
  var rng = random.new(1)
  List.filled_by(size, _ => u8(rng.below(256)))
}

fn receive_frames(payload_size: Size) {
  framed = frame.wrap(message.seal(noise(payload_size)))
  per_block = (1 << 20).ceil_div(framed.size)
  repeats = gigabyte.ceil_div(per_block * framed.size)
  job = "a gigabyte of frames of {framed.size.with_commas()} bytes"
  run(job, framed.repeat(per_block), repeats, Tally { delivered: per_block * repeats })
}

fn receive_noise() {
  block = noise(1 << 22)
  run("a gigabyte of noise", block, gigabyte / block.size, Tally { passed_over: gigabyte })
}

fn receive_single_bytes() {
  framed = frame.wrap(message.seal(noise(limit - message.header_size)))
  run("a frame of ten megabytes, a byte at a time", framed, 1, Tally { delivered: 1 }, max_piece: 1)
}

// Each lead's message would cover the next 700,000 leads. Summing each afresh would take an hour.
fn receive_bare_leads() {
  lead = copy frame.wrap(List.filled(limit, u8(0)))[..frame.lead_size]
  count = 7_000_000
  expected = Tally { undelivered: count, passed_over: count * lead.size }
  run("seven million leads whose messages were lost", lead.repeat(1000), count / 1000, expected)
}

fn largest_frame() -> List<u8> {
  var bytes = message.seal(List.filled(frame.max_message_size - message.header_size, u8(255)))
  framed = frame.wrap(bytes)
  bytes.reserve_exact(1)
  bytes.push(0)
  _ = frame.wrap(bytes) catch :too_large { return framed }
  panic("a message of one byte more was framed")
}

fn receive_largest_frame() {
  var framed = largest_frame(), line = Receiver.new(frame.max_message_size)
  size = framed.size - frame.head_size
  for _ in 0..300 {
    check(frame.relay(edit framed) == size, "a relay returns the payload's size")
  }

  reports = line.receive(framed)
  check(
    reports.size == 1 and reports[0].outcome is :delivered(300, payload) and payload.size == size,
    "the largest frame is delivered",
  )
}

fn main() {
  if Env.args().any(arg => arg == "largest") { return receive_largest_frame() }
  for payload_size in [0, 1000, limit - message.header_size] { receive_frames(payload_size) }
  receive_noise()
  receive_single_bytes()
  receive_bare_leads()
}
