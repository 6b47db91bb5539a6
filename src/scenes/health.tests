// Health, and the failures that are blamed for it.
import json
import server/scenarios { wait }
import ../names { Name }
import ../sketches { hosts_up_to, switched_nodes }
import ./helpers {
  architect, every_machine, example, machines_at, operator, overview, report, with_bank,
  with_example, with_server,
}

with scenarios

test "services' health follows the reports, with the worst first" {
  with_bank(() => {
    expect overview() == "payments unknown, statements unknown"
    _ = report(every_machine, "up")
    expect overview() == "payments healthy, statements healthy"
    _ = report(["db-1"], "down")
    expect overview() == "statements down, payments healthy"
    _ = report(["web-2", "web-3"], "down")
    expect overview() == "payments down, statements down"
  })
}

test "an outage is shown with its causes, and with what each condition has and needs" {
  with_bank(() => {
    _ = report(["db-1", "db-2", "switch", "web-1"], "up")
    _ = report(["web-2", "web-3"], "down")
    causes = `[{"machine":"web-2","state":"down","in_maintenance":false},`
      + `{"machine":"web-3","state":"down","in_maintenance":false}]`
    expect operator().get("/services").json_at("services.0.causes") == causes

    payments = operator().get("/components/payments")
    expect payments.text_at("health") == "down" and payments.json_at("causes") == causes
    expect payments.json_at("other_failures")
      == `[{"machine":"db-3","state":"unknown","in_maintenance":false}]`
    expect payments.json_at("conditions.0")
      == `{"condition":"2 of databases.host","needed":2,"working":2,"unknown":1}`
    expect payments.json_at("conditions.1")
      == `{"condition":"1000 tps of servers","needed":1000,"working":700,"unknown":0}`
    expect operator().get("/components/ledger-c").text_at("health") == "unknown"
    expect operator().get("/components/loans").status() == 404
  })
}

test "an operator can see whether a failed machine matters" {
  with_bank(() => {
    expect operator().get("/machines/db-1").json_at("last_report") == "null"
    _ = report(every_machine, "up")
    _ = report(["db-1", "web-3"], "down", ttl_seconds: 90)
    expect operator().get("/machines/web-3").json_at("matters") == "false"

    failed = operator().get("/machines/db-1")
    expect failed.text_at("state") == "down" and failed.json_at("matters") == "true"
    expect failed.is_time_near("last_report.expires_at", 90s)
    expect failed.json_at("services.0") == `{"name":"statements","health":"down","is_cause":true}`
    expect failed.json_at("services.1") == `{"name":"payments","health":"healthy","is_cause":false}`
    expect operator().get("/machines/payments").status() == 404
  })
}

// Payments needs any of 25 nodes, and each of those needs its own host and sw. All of them are up.
fn with_switched_nodes(scene: fn()) {
  with_server(() => {
    expect architect().patch("/model", json.encode(switched_nodes(25, ["sw"]))).status() == 204
    _ = report(["sw"], "up")
    report_hosts(25, "up")
    scene()
  })
}

fn report_hosts(count: Size, state: Str) {
  names = hosts_up_to(count)
  expect report(names.map(host => host[..]), state).int_at("accepted") == count
}

test "a dead switch is blamed for its outage, and the dead hosts behind it don't matter" {
  with_switched_nodes(() => {
    _ = report(["sw"], "down")
    report_hosts(20, "down")
    services = operator().get("/services")
    expect services.text_at("services.0.health") == "down"
    expect machines_at(services, "services.0.causes") == ["sw"]
    expect services.int_at("services.0.cause_count") == 1
    expect machines_at(operator().get("/components/payments"), "other_failures") == hosts_up_to(20)

    for (machine, matters) in [("h01", "false"), ("sw", "true")] {
      shown = operator().get("/machines/{machine}")
      expect shown.json_at("matters") == matters and shown.json_at("services.0.is_cause") == matters
    }
  })
}

test "a dead switch comes before hosts that are enough together" {
  with_switched_nodes(() => {
    _ = report(["sw"], "down")
    report_hosts(25, "down")
    services = operator().get("/services")
    expect services.int_at("services.0.cause_count") == 26
    expect machines_at(services, "services.0.causes") == [Name("sw")] + hosts_up_to(19)
    payments = operator().get("/components/payments")
    expect machines_at(payments, "causes") == [Name("sw")] + hosts_up_to(25)
  })
}

test "a switch whose report has expired is the only cause of the doubt" {
  with_switched_nodes(() => {
    _ = report(["sw"], "up", ttl_seconds: 5)
    report_hosts(20, "down")
    wait(5s)
    services = operator().get("/services")
    expect services.text_at("services.0.health") == "unknown"
    expect services.json_at("services.0.causes")
      == `[{"machine":"sw","state":"unknown","in_maintenance":false}]`
  })
}

test "when the switch is up, the hosts are blamed, and the overview shows the first 20" {
  with_switched_nodes(() => {
    report_hosts(25, "down")
    expect machines_at(operator().get("/services"), "services.0.causes") == hosts_up_to(20)
    expect machines_at(operator().get("/components/payments"), "causes") == hosts_up_to(25)
  })
}

test "a machine is its own cause when it's down, and its own single point when it's up" {
  with_example(ttl_seconds: 300, () => {
    _ = report(["db-1"], "down", ttl_seconds: 300)
    failed = operator().get("/components/db-1")
    expect failed.text_at("kind") == "machine" and failed.text_at("health") == "down"
    expect failed.json_at("conditions") == "[]" and machines_at(failed, "causes") == ["db-1"]
    expect failed.json_at("single_points_of_failure") == "[]"

    working = operator().get("/components/db-2")
    expect working.text_at("health") == "healthy" and working.json_at("causes") == "[]"
    expect working.json_at("single_points_of_failure") == `["db-2"]`
  })
}

test "`all of` along a route overlooks a group that has no members" {
  with_example(ttl_seconds: 300, () => {
    hostless = example.replace(`"host": ["db-3"], `, "")
    by_host = hostless.replace("2 of databases.host", "all of databases.host")
    expect architect().patch("/model", by_host).status() == 204
    expect operator().get("/components/ledger-c").text_at("health") == "down"
    expect overview() == "payments healthy"

    by_database = hostless.replace("2 of databases.host", "all of databases")
    expect architect().patch("/model", by_database).status() == 204
    expect overview() == "payments down"
    expect operator().get("/components/payments").json_at("causes") == "[]"
  })
}
