// What would make the dancers stumble where one song runs into the next.
import ./music { Meter, Tempo }

pub const max_tempo_limit = 999

// The most that the faster of two joined songs may exceed the slower by, in percent.
pub type TempoLimit = Int where 0 <= it <= max_tempo_limit

pub const usual_tempo_limit: TempoLimit = 15

pub data Pulse { meter: Meter, tempo: Tempo }
pub data Jolts { in_tempo: Bool = false, in_meter: Bool = false }

pub fn between(from: Pulse, to: Pulse, limit: TempoLimit) -> Jolts {
  claim result.in_tempo
    == (100 * to.tempo > (100 + limit) * from.tempo or 100 * from.tempo > (100 + limit) * to.tempo)

  claim result.in_meter == (from.meter != to.meter)

  // Keeping the pulse is never a jolt, and doubling the tempo is one under any limit below that.
  claim if from == to { result == Jolts {} }
  claim if limit < 100 and to.tempo >= 2 * from.tempo { result.in_tempo }

  Jolts {
    in_tempo: 100 * (to.tempo - from.tempo).abs() > limit * min(from.tempo, to.tempo),
    in_meter: from.meter != to.meter,
  }
}

pub fn Jolts.count(self) -> Size { [@in_tempo, @in_meter].count(is_jolt => is_jolt) }

fn march(tempo: Tempo) -> Pulse { Pulse { meter: Meter { beats: 2, unit: 4 }, tempo } }

test "a change of tempo is a jolt once it passes the limit, in either direction" {
  expect between(march(100), march(115), 15) == Jolts {}
  expect between(march(115), march(100), 15) == Jolts {}
  expect between(march(100), march(116), 15) == Jolts { in_tempo: true }
  expect between(march(116), march(100), 15) == Jolts { in_tempo: true }
}

test "a change of meter is a jolt, even with as many eighths in a bar" {
  waltz = Pulse { meter: Meter { beats: 3, unit: 4 }, tempo: 100 }
  jig = Pulse { meter: Meter { beats: 6, unit: 8 }, tempo: 100 }
  expect between(waltz, jig, 15) == Jolts { in_meter: true }
  expect between(waltz, march(200), 15).count() == 2
}
