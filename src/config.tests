import ./client { named }
import ./samples

test "whichever zones are served, a zone's policy and the config agree on which names it has" {
  possible = [".", "test", "a.test", "aa.test", "x.a.test", "z.y.x.a.test"].map(text => named(text))
  var served = Map<Name, ZoneConfig>()
  for apex in each(possible, possible.reversed()) {
    if each(true, false) { served[apex] = samples.zone_config("10.0.0.0/8") }
  }

  config = Config(served)
  for apex, zone in config.zones {
    for name in possible + possible.map(parent => parent.child("y")) {
      expect (config.zone_of(name) == apex)
        == (name.is_within(apex) and not zone.policy.is_in_inner_zone(name))
    }
  }
}
