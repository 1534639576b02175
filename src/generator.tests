import ./listing as format

fn generated(seed: u64, node_count: NodeCount) -> Text {
  var rng = random.new(seed)
  listing(edit rng, node_count)
}

test "a generated listing is valid, and has the nodes that were asked for" (seed: u64, size: u8) {
  node_count = Int(size) + 1
  text = generated(seed, node_count)
  expect text.lines().count(line => line.starts_with("/")) == node_count

  found = format.read(text).cells
  expect found.roles.count(role => role is :handle) == node_count.ceil_div(2)
  expect found.highest_handle() <= node_count
}

test "the seed decides the listing" {
  expect generated(1, 20) == generated(1, 20)
  expect generated(1, 20) != generated(2, 20)
}

test "a node has about 10 cells, of which about 1.5 have to move" {
  found = format.read(generated(1, 1000)).cells
  expect 9800 <= found.numbers.size <= 10_200
  expect 1400 <= found.roles.count(role => role is not :number) <= 1600
}
