// The rules on an update's result. `permits`, in terms.stet, restates them for the claims.
part of zones

// So that one client can't use up the memory that all of them share.
const max_zone_size = 8 << 20

// A narrow key can't grow a zone beyond this, which leaves the rest for those who look after it.
const max_narrow_size = 7 << 20

// Fails with the first rule that these nodes would break in place of the zone's own. Otherwise it
// returns the size that the zone would have.
fn Zones.check_result(
  self,
  apex: Name,
  changed: Map<Name, Node>,
  size_now: Int,
  policy: Policy,
  key: Name?,
) -> Int {
  claim succeeds == @permits(apex, changed, size_now, policy, key)
  claim if succeeds { result == size_now + @growth(apex, changed) }
  claim if fails refusal { refusal.rcode == :refused }

  var size = size_now
  for name, node in changed {
    if not node.keeps_alias_alone() { fail Refusal.alias_not_alone }
    if name == apex and not node.has(protocol.ns) { fail Refusal.no_name_server }
    if node.is_too_large() { fail Refusal.name_too_large }
    size += footprint(name, node) - footprint(name, @node(apex, name))
  }

  if size > max_zone_size { fail Refusal.zone_too_large }
  if size > max(size_now, max_narrow_size) and policy.access.is_narrow(key, apex) {
    fail Refusal.zone_too_large
  }

  if @loses_last_working_server(apex, changed, policy) { fail Refusal.no_working_name_server }
  size
}

fn Zones.loses_last_working_server(
  self,
  apex: Name,
  changed: Map<Name, Node>,
  policy: Policy,
) -> Bool {
  if @finds_working_server(apex, changed, policy) { return false }

  // A zone that has none now has none to lose. With no nodes in place of its own, it's as it is
  // now.
  nothing_changed = Map<Name, Node>()
  @finds_working_server(apex, nothing_changed, policy)
}

// Whether the zone would have a name server that works, with these nodes in place of its own.
fn Zones.finds_working_server(self, apex: Name, changed: Map<Name, Node>, policy: Policy) -> Bool {
  claim result == @would_have_working_server(apex, changed, policy)

  (changed.get(apex) else @node(apex, apex)).records(apex, protocol.ns).any(server => {
    host = target_of(server)
    if host == names.root { return false }
    if not host.is_within(apex) { return true }
    node = changed.get(host) else @node(apex, host)
    node.has(protocol.a) or node.has(protocol.aaaa) or policy.is_in_inner_zone(host)
  })
}
