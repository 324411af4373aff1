import ./client { address, address6, alias, named, note }
import ./protocol { Record, txt }
import ./samples { add, delete, delete_name, delete_set, zones_with }

const www = "www.a.test"

fn cdn() -> Record { alias(www, "cdn.example") }

fn update_of(changes: List<Change>) -> Update { Update { apex: named("a.test"), changes } }

fn deletions(records: [Record], changes: List<Change>) -> List<Change> {
  deletions_for(zones_with(records), update_of(changes))
}

test "an alias displaces the addresses that its name still has, and nothing else" {
  records = [address(www, 1), address6(www, 1), note(www, "x"), address("x.{www}", 1)]
  expect deletions(records, [add(cdn())]) == [delete_set(www, a), delete_set(www, aaaa)]
  expect deletions(records[1..], [add(cdn())]) == [delete_set(www, aaaa)]
  expect deletions(records, [add(cdn()), delete(address6(www, 1))]) == [delete_set(www, a)]
}

test "an address of either type displaces an alias, and no other record does" {
  expect deletions([cdn()], [add(each(address(www, 1), address6(www, 1)))])
    == [delete_set(www, cname)]
  expect deletions([cdn()], [add(note(www, "x"))]).is_empty()
}

test "nothing gives way unless the changes would leave both" {
  for undo in [delete(cdn()), delete_set(www, cname), delete_set(www, a), delete_name(www)] {
    expect deletions([address(www, 1)], [add(cdn()), undo]).is_empty()
  }

  expect deletions([cdn()], [add(address(www, 1)), delete(address(www, 1))]).is_empty()
  expect deletions([note(www, "x")], [add(cdn()), delete_set(www, txt)]).is_empty()
}

test "nothing gives way at a name where both are added, even if one was there or is deleted" {
  before = each(address(www, 1), cdn())
  messages: List<List<Change>> = [
    [add(cdn()), add(address(www, 1))],
    [add(address6(www, 1)), add(cdn())],
    [add(cdn()), add(address6(www, 1)), delete_set(www, aaaa)],
  ]
  for changes in messages { expect deletions([before], changes).is_empty() }
}

test "each name is swapped in its own direction" {
  changes = [add(cdn()), add(address("x.a.test", 1))]
  expect deletions([address(www, 1), alias("x.a.test", www)], changes)
    == [delete_set(www, a), delete_set("x.a.test", cname)]
}
