// Checks and times a receiver and a `LineRelay` at full size. test/noisy_line.sh runs it.
//
// Name `largest` to try the largest frame instead, which takes about 17 GB of memory.

import relaysum/frame
import relaysum/line_relay { LineRelay }
import relaysum/message
import relaysum/receiver { Receiver }
import /support/noise { noise }
import /support/timing { check, check_time_limit, compare_times, timed }

const gigabyte = 1 << 30
const piece_size = 64 * 1024
const limit = 10_000_000

data Tally { delivered: Int = 0, undelivered: Int = 0, passed_over: Int = 0 }

// What reads the line. A frame that a relay sends counts as delivered.
trait Station {
  tally_piece(edit self, piece: [u8], edit tally: Tally)
  tally_rest(edit self, edit tally: Tally)
}

fn Tally.add(edit self, is_delivered: Bool) {
  if is_delivered { @delivered += 1 } else { @undelivered += 1 }
}

Receiver is Station {
  fn tally_piece(edit self, piece: [u8], edit tally: Tally) {
    for report in @receive(piece) { tally.add(report.outcome is :delivered(_, _)) }
  }

  fn tally_rest(edit self, edit tally: Tally) {
    for report in @quiet() { tally.add(report.outcome is :delivered(_, _)) }
    tally.passed_over = @passed_over
  }
}

LineRelay is Station {
  fn tally_piece(edit self, piece: [u8], edit tally: Tally) {
    for report in @receive(piece) { tally.add(report.outcome is :send(_)) }
  }

  fn tally_rest(edit self, edit tally: Tally) {
    for report in @quiet() { tally.add(report.outcome is :send(_)) }
    tally.passed_over = @receiver.passed_over
  }
}

// Gives a station `block` over and over, and then lets the line go quiet. The time limit is checked
// on the way too, so that a station that has all but hung doesn't hold up the script.
fn feed<T: Station>(
  take station: T,
  job: Str,
  block: [u8],
  repeats: Size,
  expected: Tally,
  max_piece: Size = piece_size,
) {
  start = Clock.monotonic()
  var tally = Tally {}
  for _ in 0..repeats {
    for piece in block.chunks(max_piece) { station.tally_piece(piece, edit tally) }
    check_time_limit(job, start)
  }

  station.tally_rest(edit tally)
  check_time_limit(job, start)
  check(tally == expected, "{job} gives {expected}, and not {tally}")
}

fn feed_both(job: Str, block: [u8], repeats: Size, expected: Tally, max_piece: Size = piece_size) {
  (receiving, relaying) = ("receiving {job}", "relaying {job}")
  timed(receiving, () => feed(Receiver.new(limit), receiving, block, repeats, expected, max_piece))
  timed(relaying, () => feed(LineRelay.new(limit), relaying, block, repeats, expected, max_piece))
}

fn check_frames(payload_size: Size) {
  framed = frame.wrap(message.seal(noise(payload_size, seed: 1)))
  per_block = (1 << 20).ceil_div(framed.size)
  repeats = gigabyte.ceil_div(per_block * framed.size)
  job = "a gigabyte of frames of {framed.size.with_commas()} bytes"
  feed_both(job, framed.repeat(per_block), repeats, Tally { delivered: per_block * repeats })
}

fn check_noise() {
  block = noise(1 << 22, seed: 1)
  feed_both("a gigabyte of noise", block, gigabyte / block.size, Tally { passed_over: gigabyte })
}

fn check_single_bytes() {
  framed = frame.wrap(message.seal(noise(limit - message.header_size, seed: 1)))
  job = "a frame of ten megabytes, a byte at a time"
  feed_both(job, framed, 1, Tally { delivered: 1 }, max_piece: 1)
}

// Each lead's message would cover the next 700,000 leads. Summing each afresh would take an hour.
fn check_bare_leads() {
  lead = copy frame.wrap(List.filled(limit, u8(0)))[..frame.lead_size]
  count = 7_000_000
  job = "seven million leads whose messages were lost"
  expected = Tally { undelivered: count, passed_over: count * lead.size }
  feed_both(job, lead.repeat(1000), count / 1000, expected)
}

fn thousand_frames_after(hops: Size) -> List<u8> {
  var bytes = message.seal("")
  for _ in 0..hops { message.relay(edit bytes) }
  frame.wrap(bytes).repeat(1000)
}

// Compares the time of a frame's first hop with that of its last.
fn check_hop_counts() {
  most_hops = message.max_hops - 1
  (fresh, worn) = (thousand_frames_after(0), thousand_frames_after(most_hops))
  job = "100,000 relayed frames"
  compare_times(job, 0, most_hops, "hops", turns: 15, work: hops => {
    block = if hops == 0 { fresh } else { worn }
    feed(LineRelay.new(limit), job, block, 100, Tally { delivered: 100_000 })
  })
}

fn largest_frame() -> List<u8> {
  var bytes = message.seal(List.filled(frame.max_message_size - message.header_size, u8(255)))
  framed = frame.wrap(bytes)
  bytes.reserve_exact(1)
  bytes.push(0)
  _ = frame.wrap(bytes) catch :too_large { return framed }
  panic("a message of one byte more was framed")
}

fn receive_largest_frame() {
  var framed = largest_frame(), receiver = Receiver.new(frame.max_message_size)
  size = framed.size - frame.head_size
  for _ in 0..300 {
    check(frame.relay(edit framed) == size, "a relay returns the payload's size")
  }

  reports = receiver.receive(framed)
  check(
    reports.size == 1 and reports[0].outcome is :delivered(300, payload) and payload.size == size,
    "the largest frame is delivered",
  )
}

fn relay_largest_frame() {
  var framed = largest_frame(), relay = LineRelay.new(frame.max_message_size)
  var head = copy framed[..frame.head_size]
  size = framed.size
  _ = frame.relay(edit head)
  check(relay.receive(framed[..size - 1]).is_empty(), "a relay waits for the last byte")

  framed = []  // This leaves room for the relay's copies.
  reports = relay.receive([255])
  check(
    reports.size == 1
      and reports[0].outcome is :send(sent)
      and sent.size == size
      and sent.starts_with(head)
      and sent[head.size..].all(byte => byte == 255),
    "the largest frame goes on",
  )
}

fn main() {
  if Env.args().any(arg => arg == "largest") {
    receive_largest_frame()
    return relay_largest_frame()
  }

  for payload_size in [0, 1000, limit - message.header_size] { check_frames(payload_size) }
  check_noise()
  check_single_bytes()
  check_bare_leads()
  check_hop_counts()
}
