// The machines that are one failure from an outage.
import server/scenarios { wait }
import ./helpers {
  book, every_machine, machines_at, operator, refuses, report, with_bank, with_example,
}

with scenarios

fn payments_single_points() -> Text {
  operator().get("/components/payments").json_at("single_points_of_failure")
}

test "single points of failure include what's shared, and grow as redundancy is used up" {
  with_bank(() => {
    _ = report(every_machine, "up")
    expect payments_single_points() == `["switch"]`
    _ = report(["db-3", "web-3"], "down")
    expect payments_single_points() == `["db-1","db-2","switch","web-1","web-2"]`
    _ = report(["db-2"], "down")
    expect payments_single_points() == "[]"
  })
}

test "a machine whose spare is unknown is only a possible single point" {
  with_bank(() => {
    _ = report(every_machine.filter(machine => machine != "db-3"), "up")
    payments = operator().get("/components/payments")
    expect payments.json_at("single_points_of_failure") == `["switch"]`
    expect payments.json_at("possible_single_points") == `["db-1","db-2"]`
    expect operator().get("/single-points").json_at("single_points.0")
      == `{"machine":"db-1","state":"up","takes_down":["statements"],"may_take_down":["payments"]}`
  })
}

test "single points are listed in pages" {
  with_bank(() => {
    _ = report(every_machine, "up")
    first = operator().get("/single-points?limit=1")
    expect first.text_at("single_points.0.machine") == "db-1" and first.text_at("next") == "db-1"
    rest = operator().get("/single-points?after=db-1")
    expect rest.int_at("single_points.size") == 1 and rest.json_at("next") == "null"
    expect rest.json_at("single_points.0.takes_down") == `["payments","statements"]`
  })
}

test "an empty `after` asks for the first page" {
  with_bank(() => {
    _ = report(every_machine, "up")
    page = operator().get("/single-points?without=db-1&limit=2&after=")
    expect machines_at(page, "single_points") == ["db-2", "db-3"] and page.text_at("next") == "db-3"
  })
}

test "the single points during maintenance can be seen beforehand" {
  with_bank(() => {
    _ = report(every_machine, "up")
    during = operator().get("/single-points?without=ledger-c")
    expect during.int_at("single_points.size") == 3
    expect during.text_at("single_points.1.machine") == "db-2"
    expect operator().get("/single-points?without=loans").status() == 404
  })
}

// A page's machines, and then the services that it says are down already.
fn single_points(query: Str) -> Text {
  page = operator().get("/single-points{query}")
  "{machines_at(page, "single_points").join(" ")} {page.json_at("already_down")}"
}

test "single points say which services maintenance would already take down, whatever is booked" {
  with_example(ttl_seconds: 300, () => {
    if each(false, true) {
      expect book("net", ["switch"], "-10:00", ["payments"]).status() == 201
    }

    expect single_points("") == "switch []"
    expect single_points("?without=db-1") == "db-2 db-3 switch []"
    expect single_points("?without=switch") == ` ["payments"]`
    expect single_points("?without=payments") == ` ["payments"]`
  })
}

test "every page of single points names the services that are down, and none that's only unknown" {
  with_example(ttl_seconds: 300, () => {
    _ = report(["db-1"], "down", ttl_seconds: 300)
    expect single_points("") == "db-2 db-3 switch []"
    expect single_points("?without=db-2") == ` ["payments"]`
    _ = report(["db-1"], "up", ttl_seconds: 1)
    wait(2s)
    expect single_points("?without=db-2") == "db-1 db-3 switch []"
    _ = report(["switch"], "down", ttl_seconds: 300)
    expect single_points(each("", "?limit=1&after=switch")) == ` ["payments"]`
  })
}

test "a page holds 1 to 200 machines, and a full one has a `next` even if it's the last" {
  with_example(ttl_seconds: 300, () => {
    for limit in [0, 201] {
      expect refuses(operator().get("/single-points?limit={limit}"), "limit")
    }

    first = operator().get("/single-points?limit=1")
    expect machines_at(first, "single_points") == ["switch"] and first.text_at("next") == "switch"
    rest = operator().get("/single-points?limit=1&after=switch")
    expect rest.json_at("single_points") == "[]" and rest.json_at("next") == "null"
  })
}
