// One long random scene, in which every route's reply is compared with the plain versions.
import json
import random
import time
import server/scenarios { wait }
import ../estate
import ../names { Name }
import ../plain { draw_world, hosts, pools, World }
import ../plain_windows { draw_window, minute }
import ../reports { Observation }
import ../situation
import ../views
import ../windows { Schedule }
import ./helpers {
  architect, cancel, is_invalid, is_turned_down, maintenance, operator, report, restart,
  with_server,
}

with scenarios

// What a machine's report should be. Times are seconds since the scene began.
data PlainReport { state: Observation, observed: Int, arrived: Int, expires: Int }

// The scene moves by whole minutes and reports expire half way through one, so the time that
// requests take doesn't matter.
fn send_random_report(
  edit rng: random.Rng,
  edit kept: Map<Name, PlainReport>,
  began: Moment,
  elapsed: Int,
) {
  host = hosts[rng.below(hosts.size)]
  state: Observation = if rng.chance(0.7) { :up } else { :down }
  ttl_seconds = 30 + 60 * rng.below(5)
  is_stamped = rng.chance(0.5)
  arrived = elapsed + 1
  date = if is_stamped { elapsed + [-120, -60, 0, 40, 50][rng.below(5)] } else { arrived }
  observed_at = if is_stamped { began + Duration.from_seconds(date) } else { none }
  is_late = is_stamped
    and kept.get(host) is some(saved)
    and date < saved.observed
    and (state is :up or date < saved.arrived)
  receipt = report([host], state.name, ttl_seconds, observed_at)
  expect receipt.int_at("accepted") == if is_late { 0 } else { 1 }
  if not is_late {
    observed = max(date, kept.get(host)?.observed else date)
    kept[host] = PlainReport { state, observed, arrived, expires: min(date, arrived) + ttl_seconds }
  }
}

// views.tests compares the views with the plain version. This checks that each route gives its view
// the whole model, and the right states and windows.
fn expect_every_route(world: World, schedule: Schedule, asked: Name) {
  open = plain_windows.open_windows(schedule, minute(0))
  situation = situation.observe(estate.compile(world.as_model()), name => world.statuses[name])
  expect operator().get("/services").body == json.encode(views.overview(situation, open))
  expect operator().get("/single-points").body
    == json.encode(views.single_points(situation, "", 100))
  expect operator().get("/single-points?without={asked}").body
    == json.encode(views.single_points(situation.without([asked]), "", 100))
  for (query, shown) in [("", world), ("&without={asked}", world.without(asked))] {
    down = plain.services.filter(name => shown.health(name) is :down)
    for after in ["", hosts[2][..], "z"] {
      page = operator().get("/single-points?limit=1&after={after}{query}")
      expect page.json_at("already_down") == json.encode(down)
    }
  }

  expect maintenance(asked).body == json.encode(views.maintenance(situation, open, asked))
  for name in plain.services + [asked] {
    shown = operator().get("/components/{name}")
    expect shown.text_at("health") == world.health(name).name
    expect shown.body == json.encode(views.component(situation, open, name))
  }

  for host in hosts {
    shown = json.decode<views.MachineView>(operator().get("/machines/{host}").body)
    expect shown.state == world.statuses[host]
    expect shown == views.machine(situation, open, host, shown.last_report)
  }
}

// In `schedule`, it's always minute 0, which is `origin` by the server's clock.
fn book_or_cancel(edit rng: random.Rng, world: World, edit schedule: Schedule, origin: Moment) {
  name = Name("w{rng.below(8)}")
  if schedule.swap_remove(name) is not none {
    expect cancel(name) == 204
    return
  }

  window = draw_window(edit rng)
  fields = json.object()
    .put("name", name)
    .put("components", window.components)
    .put("starts_at", origin + (window.starts_at - minute(0)))
    .put("ends_at", origin + (window.ends_at - minute(0)))
    .put("accepts_outage", window.accepts_outage)
  reply = operator().post("/windows", fields.finish())
  schedule[name] = Frozen.of(window)
  if plain_windows.first_conflict(world, schedule, name) is some(it) {
    expect is_turned_down(reply, "conflict")
    expect reply.json_at("services") == json.encode(it.services)
    expect reply.json_at("windows") == json.encode(it.windows)
    _ = schedule.swap_remove(name)
  } else {
    expect reply.status() == 201
  }
}

fn change_random_end(edit rng: random.Rng, world: World, edit schedule: Schedule, origin: Moment) {
  name = copy (rng.choice(schedule.keys()) else return)
  ends_at = minute(rng.between(0, 12))
  body = json.object().put("ends_at", origin + (ends_at - minute(0))).finish()
  reply = operator().patch("/windows/{name}", body)
  if ends_at <= minute(0) or ends_at <= schedule[name].starts_at {
    expect is_invalid(reply, "ends_at")
  } else if plain_windows.refusal_of_end(world, schedule, name, ends_at) is some(it) {
    expect is_turned_down(reply, "conflict")
    expect time.parse(reply.text_at("at")) == origin + (it.at - minute(0))
    expect reply.json_at("services") == json.encode(it.services)
    expect reply.json_at("windows") == json.encode(it.windows)
  } else {
    expect reply.status() == 200 and operator().get("/windows").body.contains(reply.body)
    schedule = plain_windows.with_end(schedule, name, ends_at)
  }
}

fn expect_listing(world: World, schedule: Schedule) {
  in_order = schedule.keys().sorted().sorted_by(name => schedule[name].starts_at)
  reply = operator().get("/windows")
  expect reply.int_at("windows.size") == schedule.size
  for i, name in in_order {
    window = schedule[name].value
    conflicts =
      plain_windows.conflicts_at(world, schedule, window, plain_windows.minutes_of(window))
    expect reply.text_at("windows.{i}.name") == name
    expect reply.json_at("windows.{i}.conflicts") == json.encode(conflicts)
    expect reply.json_at("windows.{i}.at_risk")
      == json.encode(plain_windows.at_risk(world, schedule, window))
  }
}

// Draws models until the server accepts one.
fn save_random_model(edit rng: random.Rng) -> World {
  loop {
    world = draw_world(edit rng, hosts, [:unknown])
    reply = architect().patch("/model", json.encode(world.as_model()))
    if reply.status() == 204 { return world }
    expect reply.status() == 422 and reply.contains("twice")
  }
}

test "every route follows the reports, through edits, restarts and the passing of time" (
  seed: u64,
) {
  set_time_limit(120s)
  with_server(() => {
    var rng = random.new(seed), kept = Map<Name, PlainReport>(), schedule = Schedule(), elapsed = 0
    began = Clock.now()
    wait(1s)
    var world = save_random_model(edit rng)
    for _ in 0..6 {
      for _ in 0..rng.below(8) { send_random_report(edit rng, edit kept, began, elapsed) }
      for _ in 0..rng.below(4) {
        book_or_cancel(edit rng, world, edit schedule, began + Duration.from_seconds(elapsed))
      }

      for _ in 0..rng.below(3) {
        change_random_end(edit rng, world, edit schedule, began + Duration.from_seconds(elapsed))
      }

      match rng.below(5) {
        0 => world = save_random_model(edit rng)
        1 => { restart() }
        else => {
          minutes = rng.between(1, 2)
          wait(1m * minutes)
          elapsed += 60 * minutes
          schedule = plain_windows.after(schedule, 1m * minutes)
        }
      }

      for host in hosts {
        world.statuses[host] = match kept.get(host) {
          some(it) if elapsed < it.expires => if it.state is :up { :up } else { :down }
          else => :unknown
        }
      }

      expect_listing(world, schedule)
      expect_every_route(world, schedule, asked: (hosts + pools + plain.services)[rng.below(10)])
    }
  })
}
