import ./samples { key }

test "the usual table favors close keys" {
  usual = Costs.usual()
  expect usual.between(key("G"), key("G")) == 0
  expect usual.between(key("G"), key("C")) == 1
  expect usual.between(key("G"), key("Em")) == 1
  expect usual.between(key("Em"), key("G")) == 1
  expect usual.between(key("G"), key("Db")) == 9
}

test "a change can be copied to all keys, which leaves other changes alone" (from: Key, to: Key) {
  var costs = Costs.usual()
  costs.set(key("C"), key("Dm"), 42)
  costs.copy_to_all_keys(key("C"), key("Dm"))
  is_alike = from.mode is :major and to.mode is :minor and from.step_to(to) == 2
  expect costs.between(from, to) == if is_alike { 42 } else { Costs.usual().between(from, to) }
  expect costs.between(key("B"), key("C#m")) == 42
}
