import random
import ./plain

fn every_value(wanted: Candidates, fuel_each_time: Int) -> List<u64> {
  var values = List<u64>(), start: u64 = 0
  while start < 64 {
    var fuel = fuel_each_time
    match wanted.scan(start, edit fuel) {
      :found(value) => {
        values.push(value)
        start = value + 1
      }
      :paused(value) => start = value
      :none_left => break
    }
  }

  values
}

test "a scan finds exactly the values that suit, however often it pauses" (seed: u64) {
  var rng = random.new(seed)
  var wanted = Candidates {
    width: 6,
    must_set: rng.next() & rng.next() & rng.next() & 63,
    must_clear: rng.next() & rng.next() & rng.next() & 63,
  }

  for _ in 0..rng.below(5) {
    wanted.limits.push(Limit { word: rng.next() & 63, bits: rng.below(5) })
  }

  for _ in 0..rng.below(3) {
    among = rng.next() | rng.next()
    wanted.masked_limits.push(MaskedLimit { word: rng.next() & 63, bits: rng.below(4), among })
  }

  expected = List
    .filled_by(64, value => u64(value))
    .filter(
      value => value & wanted.must_set == wanted.must_set
        and value & wanted.must_clear == 0
        and wanted.limits.all(limit => plain.flips(value, limit.word) >= limit.bits)
        and wanted.masked_limits.all(
          limit => plain.flips(value & limit.among, limit.word & limit.among) >= limit.bits
        )
    )
  expect every_value(wanted, each(0, 1_000_000)) == expected
}

test "a bit brings its followers with it" {
  var wanted = Candidates { width: 6, must_clear: 0b11_1000 }
  wanted.followers[2] = 0b011
  expect every_value(wanted, 1000) == [0, 1, 2, 3, 7]
}

test "a scan reaches the last 64-bit value, and stops there" {
  var fuel = 10_000
  far_from_zero = Candidates { width: 64, limits: [Limit { word: 0, bits: 64 }] }
  expect far_from_zero.scan(0, edit fuel) == :found(u64.max_value())
  expect Candidates { width: 64, must_clear: 1 }.scan(u64.max_value(), edit fuel) == :none_left
}
