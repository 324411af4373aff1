import ./protocol { a, cname, txt }

fn node_after(edits: [Edit]) -> Node {
  var node = Node()
  for change in edits { node.apply(change) }
  node
}

test "a set has each value once, in no order, with the latest TTL" {
  node = node_after([:add(a, 60, [1]), :add(a, 70, [2]), :add(a, 80, [1])])
  expect node.sets[a] == RecordSet { ttl: 80, values: Set.of<List<u8>>([[2], [1]]) }
}

test "an alias replaces the one before" {
  expect node_after([:add(cname, 60, [1]), :add(cname, 60, [2])])
    == node_after([:add(cname, 60, [2])])
}

test "a deletion takes only what it names, and leaves no empty set" {
  start: List<Edit> = [:add(a, 60, [1]), :add(a, 60, [2]), :add(txt, 60, [1])]
  expect node_after(start + [:delete_record(a, [1])]) == node_after(start[1..])
  expect node_after(start + [:delete_record(txt, [1])]) == node_after(start[..2])
  expect node_after(start + [:delete_set(a)]) == node_after(start[2..])
  expect node_after(start + [:delete_all]).is_empty()
  expect node_after(start + [:delete_record(a, [3]), :delete_set(cname)]) == node_after(start)
}

test "the rest of a set keeps its TTL when a record is deleted" (ttl: u32) {
  expect node_after([:add(a, ttl, [1]), :add(a, ttl, [2]), :delete_record(a, [1])])
    == node_after([:add(a, ttl, [2])])
}
