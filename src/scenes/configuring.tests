// Configs that the server won't start with, and what it makes of a changed one.
import server/scenarios { run_command }
import ../client { address, certbot_secret, deploy_secret, name_server, named, note }
import ../main { before_start, flags, restart_with, with_server }
import ../protocol { Record, a, ns }
import ../samples { add }
import ./configs {
  ConfigFile, Grant, Key, Zone, certbot_grant, certbot_key, deploy_grant, deploy_key, distant_b,
  keyed_b, keyed_config, open_a, plain_config, with_both_keys, without_keys,
}
import ./steps { free_www, look_up, resolve, serial, take_www, update, verdict }

with scenarios

// Its twelve bytes are too few.
const short_secret = "c2hvcnQtc2VjcmV0"

// Someone may put a secret where a name belongs.
const secret_as_name = deploy_secret.first_bytes(40)

// The server has to exit with 2 and this complaint, and show no secret.
fn expect_bad_config(text: Str, complaint: Str) {
  before_start(text, () => {
    result = run_command(flags.join(" "))
    expect result.exit_code == 2 and result.stderr.contains(complaint)
    for hidden in [deploy_secret, certbot_secret, short_secret] {
      expect not (result.stderr + result.stdout).lower_ascii().contains(hidden[..8].lower_ascii())
    }
  })
}

// A config whose one zone, a.test, also has these fields. It's for those that a Zone can't hold.
fn zone_text_with(fields: Str) -> Text {
  """
    \{"keys": [\{"name": "deploy", "secret": "{deploy_secret}"}],
     "zones": [\{"name": "a.test", "name_servers": ["ns.test"], "contact": "ops.test",
       "allow_updates": ["127.0.0.1/32"], {fields}}]}
    """
}

// A hundred of these make a set of just 3,800 bytes.
fn numbered_servers(count: Size) -> List<Text> {
  List.filled_by(count, i => "server{(i + 1).zero_pad(3)}.agency.example")
}

// ## Bad zones

test "a bad config stops the server from starting" {
  (zone, complaint) = each(
    (Zone { name: "A.test." }, "twice"),
    (Zone { name: "b..test" }, "domain name"),
    (Zone { name: "b.test", name_servers: [] }, "name server"),
    (Zone { name: "b.test", allow_updates: ["10.9.0.0/33"] }, "allow_updates"),
  )
  expect_bad_config(without_keys([open_a, zone]).text(), complaint)
}

test "a misspelled field is a bad config" {
  expect_bad_config(zone_text_with(`"contract": "ops.test"`), "contract")
}

test "a config with name servers beyond the limit on a set is bad" {
  one_letter_more = numbered_servers(99) + ["servers100.agency.example"]
  hosts = each(one_letter_more, numbered_servers(300), numbered_servers(4_000))
  zone = Zone { name: "c.test", name_servers: hosts }
  expect_bad_config(without_keys([zone]).text(), "3,800 bytes")
}

test "a zone that's closed to unsigned updates needs grants" {
  closed = Zone { name: "a.test", allow_unsigned: false }
  expect_bad_config(without_keys([closed]).text(), "a.test. needs `grants`")
}

test "allow_unsigned can't be null" {
  expect_bad_config(zone_text_with(`"allow_unsigned": null`), "allow_unsigned")
}

test "swap_aliases has to be true or false" {
  setting = each(`"yes"`, `"true"`, "1", "null", "[]")
  expect_bad_config(zone_text_with("\"swap_aliases\": {setting}"), "swap_aliases")
}

// ## Bad keys and grants

test "a bad key stops the server from starting, and no secret is shown" {
  cases: List<(List<Key>, Str)> = [
    ([deploy_key, Key { ..certbot_key, secret: short_secret }], "key 2 needs base64"),
    ([Key { ..deploy_key, secret: "{deploy_secret}!" }, certbot_key], "key 1 needs base64"),
    ([deploy_key, Key { ..certbot_key, name: "Deploy." }], "key 2 repeats a name"),
    ([Key { ..deploy_key, name: deploy_secret }, certbot_key], "domain name"),
  ]
  (keys, complaint) = each(cases)
  expect_bad_config(ConfigFile { ..keyed_config, keys }.text(), complaint)
}

test "a key that can't be read stops the server from starting, and no secret is shown" {
  (field, complaint) =
    each(("\"{secret_as_name}\": \"\"", "isn't allowed"), ("\"secret\": {deploy_secret}", "syntax"))
  expect_bad_config(`{"keys": [{"name": "deploy", ` + field + `}], "zones": []}`, complaint)
}

test "a bad grant stops the server from starting, and no secret is shown" {
  cases: List<(List<Grant>, Str)> = [
    ([Grant { key: secret_as_name }, certbot_grant], "grant 1 of b.test. has an unknown key"),
    (
      [deploy_grant, Grant { ..certbot_grant, name: "www.a.test" }],
      "grant 2 of b.test. has a name outside",
    ),
    ([deploy_grant, Grant { ..certbot_grant, types: [] }], "empty"),
    ([deploy_grant, Grant { ..certbot_grant, types: ["TXT", "TEXT"] }], "must be a type"),
  ]
  (grants, complaint) = each(cases)
  expect_bad_config(with_both_keys([open_a, Zone { ..keyed_b, grants }]).text(), complaint)
}

test "a grant's name can't be in an inner zone" {
  inner = Zone { name: "_acme-challenge.b.test" }
  expect_bad_config(with_both_keys([inner, keyed_b]).text(), "has a name outside")
}

test "grants can't be null, and nor can a grant's name or types" {
  (grants, complaint) = each(
    (`"grants": null`, "grants"),
    (`"grants": [{"key": "deploy", "name": null}]`, "name"),
    (`"grants": [{"key": "deploy", "types": null}]`, "types"),
  )
  expect_bad_config(zone_text_with(grants), complaint)
}

// ## Configs that are accepted

test "a config may list name servers up to the limit on a set, and repeats don't count" {
  hosts = numbered_servers(100)
  zone = Zone { name: "c.test", name_servers: hosts + ["SERVER001.agency.example."] }
  with_server(without_keys([zone]), () => {
    expect verdict("script", update([add(note("c.test", "1"))], zone: "c.test")) == :no_error
    expect resolve("c.test", ns, none).answers.map(record => protocol.target_of(record))
      == hosts.map(server => named(server))
  })
}

test "allow_unsigned may be false with an empty list of grants, and true with none" {
  with_server(without_keys([Zone { name: "a.test", allow_unsigned: false, grants: [] }]), () => {
    expect verdict("script", take_www(1)) == :refused
    restart_with(without_keys([Zone { name: "a.test", allow_unsigned: true }]))
    expect verdict("script", take_www(1)) == :no_error
  })
}

// ## Restarting with another config

test "a restart advances the serial only if the config changed the SOA record" {
  with_server(plain_config, () => {
    restart_with(plain_config)
    expect serial() == 1
    restart_with(without_keys([Zone { ..open_a, contact: "help.test" }, distant_b]))
    expect serial() == 2
  })
}

test "a new SOA record in the config advances the serial once, and touches no other record" {
  (edited, primary, contact, ttl) = each(
    (Zone { ..open_a, name_servers: ["ns2.test", "ns.test"] }, "ns2.test", "ops.test", 300),
    (Zone { ..open_a, contact: "help.test" }, "ns.test", "help.test", 300),
    (Zone { ..open_a, ttl: 7 }, "ns.test", "ops.test", 7),
  )
  var value = named(primary).to_wire() + named(contact).to_wire()
  for field in [3, 7_200, 3_600, 1_209_600, ttl] { value.put_be32(u32(field)) }
  soa = Record { name: named("a.test"), kind: protocol.soa, ttl: u32(ttl), value }

  with_server(plain_config, () => {
    expect verdict("script", take_www(1)) == :no_error
    for _ in 0..2 {
      restart_with(without_keys([edited, distant_b]))
      expect look_up("a.test", protocol.soa).answers == [soa]
    }

    expect look_up("a.test", ns).answers
      == [Record { ..name_server("a.test", "ns.test"), ttl: 300 }]
    expect look_up("www.a.test", a).answers == [address("www.a.test", 1)]
  })
}

test "a zone that's taken out isn't served or changed, and comes back as it was" {
  with_server(plain_config, () => {
    expect verdict("script", take_www(1)) == :no_error
    restart_with(without_keys([Zone { name: "c.test" }, distant_b]))
    expect look_up("www.a.test", a).rcode == :refused
    expect verdict("script", free_www(2)) == :not_authorized

    restart_with(plain_config)
    expect look_up("www.a.test", a).answers == [address("www.a.test", 1)] and serial() == 2
  })
}

test "taking an inner zone out again undoes adding it" {
  with_server(plain_config, () => {
    expect verdict("script", take_www(1)) == :no_error
    restart_with(without_keys([open_a, Zone { name: "www.a.test" }]))
    expect look_up("www.a.test", a).answers.is_empty()

    restart_with(plain_config)
    expect look_up("www.a.test", a).answers == [address("www.a.test", 1)] and serial() == 2
  })
}
