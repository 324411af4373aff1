// Sends generated updates from their bytes to the State, and compares it with a plain list of
// records. The world is small, so that updates often meet the same ones.
import addr
import ./client { encode, named, parsed, query, receive }
import ./config { Config }
import ./envelopes { Envelope }
import ./grants { Grant }
import ./intake
import ./names { Name }
import ./protocol { Kind, Rcode, Record }
import ./queries
import ./replies
import ./samples
import ./signatures
import ./state { State }
import ./swaps
import ./updates { Change, Condition, Update }

table Owner | text: Str {
  apex      | "a.test"
  www       | "www.a.test"
}

table Type    | kind: Kind {
  name_server | 2
  alias       | 5
  pointer     | 12
  address     | 1
  address6    | 28
}

fn Type.is_address(self) -> Bool { self is :address | :address6 }

// An NS record names the `server`, and an alias or a pointer names the `text`.
table Host | text: Str  | server: Str {
  first    | "ns.test"  | "ns.test"
  second   | "ns2.test" | "ns2.test"
  www      | "ns3.test" | "www.a.test"
  apex     | "ns4.test" | "a.test"
  root     | "ns5.test" | "."
}

table Ttl | seconds: u32 {
  zero    | 0
  brief   | 5
  usual   | 60
  longest | 0x7fff_ffff
}

data Fact { owner: Owner, of_type: Type, host: Host }

type Test = in_use(Owner) | unused(Owner) | exists(Owner, Type) | absent(Owner, Type) | only(Fact)

type Action = add(Fact, Ttl) | remove(Fact) | remove_set(Owner, Type) | remove_name(Owner)

// deploy may change anything, and certbot just these types at www. The zone allows unsigned
// updates.
const certbot_types: [Type] = [:pointer, :alias, :address]
type Key = deploy | certbot

// How far ahead of the server's clock a signature is dated. Its fudge is five minutes.
table Skew | ahead: Duration {
  behind   | -4m
  exact    | 0s
  early    | 4m
}

data Message { test: Test?, actions: List<Action>, signed: (Key, Skew)? }
type Step = send(Message) | resend(u8) | wait_3_minutes | toggle_swaps

fn Owner.full_name(self) -> Name { named(@text) }

fn Fact.value(self) -> List<u8> {
  match @of_type {
    :address => List.filled(4, u8(Int(@host)))
    :address6 => List.filled(16, u8(Int(@host)))
    :name_server => named(@host.server).to_wire()
    else => named(@host.text).to_wire()
  }
}

// ## The model

data Model { ttls: Map<Fact, u32>, serial: u32 = 1, swap_aliases: Bool = false }

fn Model.set(self, owner: Owner, of_type: Type) -> List<Fact> {
  @ttls.keys().filter(fact => fact.owner == owner and fact.of_type == of_type)
}

fn Model.count(self, owner: Owner) -> Int { @ttls.count((fact, _) => fact.owner == owner) }

fn Model.size(self) -> Int {
  names_size = Owner.all.filter(owner => @count(owner) > 0).sum(owner => owner.text.size + 1)
  names_size + @ttls.keys().sum(fact => fact.value().size + 12)
}

fn Model.has_address(self, owner: Owner) -> Bool {
  @ttls.any((fact, _) => fact.owner == owner and fact.of_type.is_address())
}

fn Model.has_working_server(self) -> Bool {
  @set(:apex, :name_server).any(fact => match fact.host {
    :first | :second => true
    :www => @has_address(:www)
    :apex => @has_address(:apex)
    :root => false
  })
}

fn Model.judge(self, test: Test) -> Rcode {
  (holds, otherwise) = match test {
    :in_use(owner) => (@count(owner) > 0, Rcode.no_such_name)
    :unused(owner) => (@count(owner) == 0, Rcode.name_exists)
    :exists(owner, of_type) => (@set(owner, of_type).size > 0, Rcode.no_such_set)
    :absent(owner, of_type) => (@set(owner, of_type).size == 0, Rcode.set_exists)
    :only(fact) => (@set(fact.owner, fact.of_type) == [fact], Rcode.no_such_set)
  }

  if holds { :no_error } else { otherwise }
}

fn Model.act(edit self, action: Action) {
  match action {
    :add(fact, ttl) => {
      if fact.of_type is :alias { @act(:remove_set(fact.owner, :alias)) }
      for other in @set(fact.owner, fact.of_type) + [fact] { @ttls[other] = ttl.seconds }
    }
    :remove(fact) => @ttls.retain((other, _) => other != fact)
    :remove_set(owner, of_type) =>
      @ttls.retain((fact, _) => (fact.owner, fact.of_type) != (owner, of_type))
    :remove_name(owner) => @ttls.retain((fact, _) => fact.owner != owner)
  }
}

fn Message.may_change(self, owner: Owner, of_type: Type) -> Bool {
  @signed is not some((:certbot, _)) or (owner is :www and certbot_types.has(of_type))
}

fn Message.is_granted(self) -> Bool {
  @actions.all(action => match action {
    :add(fact, _) | :remove(fact) => @may_change(fact.owner, fact.of_type)
    :remove_set(owner, of_type) => @may_change(owner, of_type)
    :remove_name(_) => @signed is not some((:certbot, _))
  })
}

// Drops the records at this name that give way, once the message's own actions are done.
fn Model.swap(edit self, message: Message, owner: Owner) {
  left = @ttls.keys().filter(fact => fact.owner == owner)
  aliases = left.filter(fact => fact.of_type is :alias)
  addresses = left.filter(fact => fact.of_type.is_address())
  if aliases.is_empty() or addresses.is_empty() { return }

  added = message.actions.filter_map(action => if action is :add(fact, _) and fact.owner == owner {
    some(fact.of_type)
  } else {
    none
  })

  if added.has(:alias) and added.any(of_type => of_type.is_address()) { return }
  for fact in if added.has(:alias) { addresses } else { aliases } {
    if message.may_change(owner, fact.of_type) { @act(:remove(fact)) }
  }
}

fn Model.receive(edit self, message: Message) -> Rcode {
  if message.test is some(test) and @judge(test) != :no_error { return @judge(test) }

  var next = copy self
  for action in message.actions { next.act(action) }
  if @swap_aliases {
    for owner in Owner.all { next.swap(message, owner) }
  }

  if next.set(:apex, :name_server).is_empty() { return :refused }
  if @has_working_server() and not next.has_working_server() { return :refused }
  if next.ttls.any((fact, _) => fact.of_type is :alias and next.count(fact.owner) > 1) {
    return :refused
  }

  if next.ttls != @ttls { next.serial += 1 }
  self = next
  :no_error
}

// ## The real thing

fn condition_of(test: Test) -> Condition {
  match test {
    :in_use(owner) => :name_in_use(owner.full_name())
    :unused(owner) => :name_unused(owner.full_name())
    :exists(owner, of_type) => :set_exists(owner.full_name(), of_type.kind)
    :absent(owner, of_type) => :set_absent(owner.full_name(), of_type.kind)
    :only(fact) => :set_equals(fact.owner.full_name(), fact.of_type.kind, Set.of([fact.value()]))
  }
}

fn record_of(fact: Fact, ttl: u32) -> Record {
  Record { name: fact.owner.full_name(), kind: fact.of_type.kind, ttl, value: fact.value() }
}

fn change_of(action: Action) -> Change {
  match action {
    :add(fact, ttl) => samples.add(record_of(fact, ttl.seconds))
    :remove(fact) => samples.delete(record_of(fact, 0))
    :remove_set(owner, of_type) => samples.delete_set(owner.text, of_type.kind)
    :remove_name(owner) => samples.delete_name(owner.text)
  }
}

const caller = addr.Addr.v4(0x0a01_0001)

fn new_config() -> Config {
  var served = Config { ..samples.config(), keys: samples.keys() }
  served.zones[named("a.test")].policy.access.grants = [
    Grant { key: named("deploy"), name: named("a.test") },
    Grant { key: named("certbot"), name: named("www.a.test"), kinds: [12, 5, 1] },
  ]
  served
}

fn admitted(served: Config, bytes: [u8]) -> Update {
  intake.admit(served, caller, parsed(bytes) else panic("malformed"), bytes)
}

fn bytes_of(message: Message, id: u8, now: Moment) -> List<u8> {
  conditions: List<Condition> = if message.test is some(test) { [condition_of(test)] } else { [] }
  changes = message.actions.map(action => change_of(action))
  bytes = encode(Update { apex: named("a.test"), conditions, changes }, id)
  (key, skew) = message.signed else return bytes
  (if key is :deploy { client.deploy } else { client.certbot }).sign(bytes, now + skew.ahead)
}

// This leaves out the check of a signature's time, so the State has to stop a late copy by itself.
fn deliver(edit state: State, served: Config, bytes: [u8], now: Moment) -> Rcode {
  update = admitted(served, bytes)
  signing = signatures.check(served.keys, bytes)
  signature = if signing is :right(checked) { some(checked) } else { none }
  id = match signature {
    some(signed) => envelopes.signed_fingerprint(update.apex, signed.mac)
    none => envelopes.fingerprint(update.apex, caller, bytes)
  }

  envelope = Envelope { id, caller, credential: signature?.credential() }
  policy = served.zones[update.apex].policy
  policy.access.check(envelope.key(), update.changes) catch _ { return :refused }
  swap = swaps.plan(state.zones, update, policy, envelope.key())
  whole = if swap is :made(longer) { longer } else { update }
  state.settle(envelope, whole, policy, now).rcode()
}

fn Model.records(self, owner: Owner, of_type: Type) -> Set<Record> {
  Set.of(@set(owner, of_type).map(fact => record_of(fact, @ttls[fact])))
}

fn expect_same(state: State, model: Model) {
  apex = named("a.test")
  expect state.zones.zone(apex).serial == model.serial
  expect state.zones.zone(apex).size == model.size()
  for owner in Owner.all {
    node = state.zones.node(apex, owner.full_name())
    expect state.zones.nodes.has((apex, owner.full_name())) == (model.count(owner) > 0)
    for of_type in Type.all {
      expect Set.of(node.records(owner.full_name(), of_type.kind)) == model.records(owner, of_type)
    }
  }
}

// Every alias leads outside the zone, so none is followed.
fn expect_seen(state: State, served: Config, model: Model, owner: Owner, of_type: Type) {
  request = parsed(query(owner.text, of_type.kind)) else panic("malformed")
  answer = queries.answer(served, state.zones, request.question, :udp)
  reply = receive(replies.write(request, answer, :udp))

  expect reply.rcode == if model.count(owner) > 0 { :no_error } else { :no_such_name }
  servers = model.records(owner, :name_server)
  if owner is not :apex and not servers.is_empty() {
    expect reply.answers.is_empty() and Set.of(reply.authority) == servers
  } else {
    expect Set.of(reply.answers)
      == model.records(owner, of_type).union(model.records(owner, :alias))
  }
}

data Sent { message: Message, bytes: List<u8>, rcode: Rcode, decided: Moment }

fn compare(steps: [Step]) {
  var state = State { zones: samples.new_zones() }, sent = List<Sent>(), now = Moment.epoch() + 1h
  var served = new_config()
  var model = Model {
    ttls: Map.of_pairs([(Fact { owner: :apex, of_type: :name_server, host: :first }, u32(60))]),
  }

  for step in steps.first_items(256) {
    match step {
      :send(message) => {
        rcode = if message.is_granted() { model.receive(message) } else { :refused }
        bytes = bytes_of(message, u8(sent.size), now)
        expect deliver(edit state, served, bytes, now) == rcode
        sent.push(Sent { message, bytes, rcode, decided: now })
      }
      :resend(choice) => {
        if sent.is_empty() { continue }
        edit earlier = sent[Int(choice) % sent.size]
        if now - earlier.decided >= 5m and earlier.message.is_granted() {
          if earlier.message.signed is some((_, skew)) {
            if now - (earlier.decided + skew.ahead) > 5m { earlier.rcode = :bad_time }
          } else {
            earlier.rcode = model.receive(earlier.message)
            earlier.decided = now
          }
        }

        expect deliver(edit state, served, earlier.bytes, now) == earlier.rcode
      }
      :wait_3_minutes => now += 3m
      :toggle_swaps => {
        model.swap_aliases = not model.swap_aliases
        served.zones[named("a.test")].policy.swap_aliases = model.swap_aliases
      }
    }

    expect_same(state, model)
  }

  for owner in Owner.all {
    for of_type in Type.all { expect_seen(state, served, model, owner, of_type) }
  }
}

test "updates and retransmissions agree with a plain list of records" (steps: List<Step>) {
  compare(steps)
}

// Generated steps seldom come to a swap, so this tries every pair of actions at one name.
test "with swaps on, every short update agrees with a plain list of records" {
  types: List<Type> = [:alias, :address, :address6, :pointer]
  facts = types.map(of_type => Fact { owner: :www, of_type, host: :first })
  adds = facts.map(fact => Action.add(fact, :usual))
  actions = adds + facts.map(fact => Action.remove(fact))
  (from, to) = each((0, 1), (1, 2), (2, 3), (1, 3), (1, 4))
  compare([
    :toggle_swaps,
    :send(Message { test: none, actions: copy adds[from..to], signed: none }),
    :send(Message {
      test: none,
      actions: [actions[each(0..8)], actions[each(0..8)]],
      signed: (each(Key.all), :exact),
    }),
  ])
}

test "every short update of a name server or its host agrees with a plain list of records" {
  servers = Host.all.map(host => Fact { owner: :apex, of_type: :name_server, host })
  types: List<Type> = [:address, :address6, :alias]
  at_www = types.map(of_type => Fact { owner: :www, of_type, host: :first })
  facts = at_www + servers[1..] + [Fact { ..at_www[0], owner: :apex }]
  actions = facts.map(fact => Action.add(fact, :usual)) + [
    :remove(at_www[0]),
    :remove(servers[2]),
    :remove_set(:apex, :name_server),
    :remove_name(:www),
  ]
  updates: List<List<Action>> = [
    [:remove(servers[0]), :add(servers[2], :usual), :add(at_www[0], :usual)],
    [actions[each(0..12)], actions[each(0..12)]],
  ]
  compare(
    [:toggle_swaps]
      + updates.map(sent => Step.send(Message { test: none, actions: sent, signed: none }))
  )
}

// On the wire, the records of one set may be anywhere among the other conditions.
test "no condition or change is lost or altered on the way in" (
  tests: List<Test>,
  actions: List<Action>,
) {
  (apex, changes) = (named("a.test"), actions.map(action => change_of(action)))
  bytes = encode(Update { apex, conditions: tests.map(test => condition_of(test)), changes })

  var conditions = tests.filter(test => test is not :only(_)).map(test => condition_of(test))
  for test in tests {
    :only(fact) = test else continue
    hosts = Host.all.filter(host => tests.has(:only(Fact { ..fact, host })))
    values = Set.of(hosts.map(host => Fact { ..fact, host }.value()))
    conditions.push_unique(:set_equals(fact.owner.full_name(), fact.of_type.kind, values))
  }

  expect admitted(new_config(), bytes) == Update { apex, conditions, changes }
}
