// The band's table of key changes: how awkward it is to go from each key to each other.
import ./music { Key, Mode, Tonic, octave }

pub const max_cost = 99

// 0 is seamless.
pub type Cost = Int where 0 <= it <= max_cost

pub const key_count = 2 * octave
pub type KeyIndex = Int where 0 <= it < key_count

// The major keys come first, from C upward, and then the minor keys.
pub fn key_at(index: KeyIndex) -> Key {
  Key { tonic: index % octave, mode: if index < octave { :major } else { :minor } }
}

fn index_of(key: Key) -> KeyIndex {
  claim key_at(result) == key

  if key.mode is :major { key.tonic } else { octave + key.tonic }
}

// What a new band starts with, by the number of semitones that the tonic goes up. Fourths, fifths,
// and relative and parallel keys are easy, and a lift is easier than a drop.
table usual_costs(from: Mode, to: Mode) -> [Cost; octave] {
  :major | :minor => [1, 8, 2, 7, 2, 2, 9, 3, 8, 1, 6, 5]
  :minor | :major => [1, 5, 6, 1, 8, 3, 9, 2, 3, 7, 2, 8]
  _      | _      => [0, 3, 2, 4, 5, 1, 9, 2, 5, 5, 4, 7]
}

pub type Costs { cells: [[Cost; key_count]; key_count] }

pub fn Costs.usual() -> Costs {
  var cells: [[Cost; key_count]; key_count] = [[0; key_count]; key_count]
  for row in 0..key_count {
    for column in 0..key_count {
      from = key_at(row)
      to = key_at(column)
      cells[row][column] =
        usual_costs(from.mode, to.mode)[(to.tonic - from.tonic).floor_mod(octave)]
    }
  }

  Costs { cells }
}

pub fn Costs.between(self, from: Key, to: Key) -> Cost { @cells[index_of(from)][index_of(to)] }

pub fn Costs.set(edit self, from: Key, to: Key, cost: Cost) {
  claim every a: Key {
    every b: Key {
      @between(a, b) == if a == from and b == to { cost } else { (old self).between(a, b) }
    }
  }

  @cells[index_of(from)][index_of(to)] = cost
}

// Gives this change's cost to the same change from all twelve keys, as from C to D, Db to Eb and so
// on.
pub fn Costs.copy_to_all_keys(edit self, from: Key, to: Key) {
  cost = @between(from, to)
  for shift in 1..octave { @set(from.shifted(shift), to.shifted(shift), cost) }
}

// A file has the table by the keys' names. A change that it leaves out has its usual cost.
pub Costs is StandIn {
  fn stand_in(self) -> Map<Key, Map<Key, Cost>> {
    keys = List.filled_by(key_count, index => key_at(index))
    Map.of(keys, from => (from, Map.of(keys, to => (to, @between(from, to)))))
  }

  fn from_stand_in(take value: Map<Key, Map<Key, Cost>>) -> Costs? {
    var costs = Costs.usual()
    for from, row in value {
      for to, cost in row { costs.set(from, to, cost) }
    }

    costs
  }
}
