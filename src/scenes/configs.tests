// The config files that the scenes start from. These types are apart from the server's, so that a
// field that's renamed there fails a test. A field that's none is left out of the file.
import json { Json }
import ../client { certbot_secret, deploy_secret }

pub data Key is Json { name: Text, secret: Text }

pub data Grant is Json { key: Text, name: Text? = none, types: List<Text>? = none }

pub data Zone is Json {
  name: Text,
  name_servers: List<Text> = ["ns.test"],
  contact: Text = "ops.test",
  ttl: Int? = none,
  allow_updates: List<Text> = ["127.0.0.1/32"],
  grants: List<Grant>? = none,
  allow_unsigned: Bool? = none,
  swap_aliases: Bool? = none,
}

pub data ConfigFile is Json { keys: List<Key>? = none, zones: List<Zone> }

pub fn ConfigFile.text(self) -> Text { json.encode(self) }

pub const deploy_key = Key { name: "deploy", secret: deploy_secret }
pub const certbot_key = Key { name: "certbot", secret: certbot_secret }

pub const deploy_grant = Grant { key: "deploy" }
pub const certbot_grant = Grant { key: "certbot", name: "_acme-challenge.b.test", types: ["TXT"] }

// Takes unsigned updates from the machine that a scene runs on.
pub const open_a = Zone { name: "a.test" }

// Lists no machine that a scene has.
pub const distant_b = Zone { name: "b.test", allow_updates: ["10.9.0.0/16"] }

// Takes only signed updates, from a scene's own machine and from the first other that it names.
pub const keyed_b = Zone {
  name: "b.test",
  allow_updates: ["127.0.0.1/32", "10.0.0.2/32"],
  grants: [deploy_grant, certbot_grant],
}

pub const swapping_b = Zone { ..keyed_b, swap_aliases: true, allow_unsigned: true }

pub fn without_keys(zones: List<Zone>) -> ConfigFile { ConfigFile { zones } }

pub fn with_both_keys(zones: List<Zone>) -> ConfigFile {
  ConfigFile { keys: [deploy_key, certbot_key], zones }
}

pub const plain_config = without_keys([open_a, distant_b])
pub const keyed_config = with_both_keys([open_a, keyed_b])
