import server/scenarios { day, move_clock, power_loss, start }
import ./scenes {
  add_one_subnet_plan, engineer, fetch_all, fetch_as, fetch_days, move_clock_to, refusal, script,
  set_routers, set_status, started_with_one_subnet, unstarted_with_one_subnet,
}

with scenarios

// What 2a waits for, as in "r1:missing r2:behind".
fn waiting() -> Text {
  subnet = engineer().get("/campaigns/move/subnets/2a")
  cells = List.filled_by(subnet.int_at("waiting_for.size"), i => {
    "{subnet.text_at("waiting_for.{i}.router")}:{subnet.text_at("waiting_for.{i}.state")}"
  })

  cells.join(" ")
}

fn oslo_is_ready() -> Bool {
  engineer().get("/campaigns/move/sites/oslo").json_at("ready") == "true"
}

fn promised_until() -> Text {
  engineer().get("/campaigns/move/sites/oslo").text_at("promised_until")
}

test "a subnet waits for each router's own script" {
  started_with_one_subnet(() => {
    expect fetch_as(engineer(), "r2").status() == 200
    expect promised_until() == "2027-04-02T00:00:00.000Z"
    expect waiting() == "r1:missing r2:missing"

    fetch_all(["r1"])
    expect engineer().get("/campaigns/move/subnets").json_at("subnets.0.waiting_for")
      == `[{"router":"r2","state":"missing"}]`

    fetch_all(["r2"])
    expect engineer().get("/campaigns/move/subnets/2a").json_at("waiting_for") == "[]"
    expect not oslo_is_ready()
    expect set_status("2a", "live").status() == 200 and oslo_is_ready()
  })
}

test "a router is overdue from its answer's use_until, even after a restart" {
  started_with_one_subnet(() => {
    fetch_all(["r1", "r2"])
    expect set_status("2a", "live").status() == 200
    power_loss()
    start([])
    move_clock(day)
    fetch_all(["r1"])
    expect fetch_as(engineer(), "r2").status() == 200

    move_clock_to("2027-03-02T23:59:59Z")
    expect waiting() == "" and oslo_is_ready()
    move_clock_to("2027-03-03T00:00:00Z")
    expect waiting() == "r2:overdue" and not oslo_is_ready()
    expect engineer().get("/campaigns/move/subnets/2a").text_at("status") == "live"
  })
}

test "a router that fetched before the start is behind from then on" {
  unstarted_with_one_subnet(start_date: "2027-03-02", () => {
    fetch_all(["r1", "r2"])
    expect waiting() == ""
    move_clock_to("2027-03-02T00:00:00Z")
    expect waiting() == "r1:behind r2:behind"
    fetch_all(["r1", "r2"])
    expect waiting() == ""
  })
}

test "it's also behind if the start is brought forward to the day that it fetched" {
  unstarted_with_one_subnet(start_date: "2027-03-26", () => {
    fetch_all(["r1", "r2"])
    expect engineer().patch("/campaigns/move", `{"start_date":"2027-03-01"}`).status() == 200
    expect waiting() == "r1:behind r2:behind"
    move_clock(day * 2)
    expect waiting() == "r1:overdue r2:overdue"
  })
}

test "a router that fetched while the clock was ahead isn't overdue until that answer runs out" {
  started_with_one_subnet(() => {
    move_clock_to("2027-03-20T09:00:00Z")
    fetch_all(["r1"])
    move_clock_to("2027-03-01T09:00:00Z")
    fetch_all(["r2"])
    move_clock_to("2027-03-21T23:59:00Z")
    expect waiting() == "r2:overdue"
    move_clock_to("2027-03-22T00:00:00Z")
    expect waiting() == "r1:overdue r2:overdue"
  })
}

test "a router is behind on a retired subnet until it's told to withdraw the old prefix" {
  started_with_one_subnet(() => {
    fetch_all(["r1", "r2"])
    for status in ["live", "retired"] { expect set_status("2a", status).status() == 200 }
    expect waiting() == "r1:behind r2:behind" and not oslo_is_ready()
    fetch_all(["r1"])
    expect waiting() == "r2:behind" and not oslo_is_ready()
    fetch_all(["r2"])
    expect waiting() == "" and oslo_is_ready()
  })
}

test "a router that's taken off a subnet is dropped until it fetches again" {
  started_with_one_subnet(() => {
    fetch_all(["r1", "r2"])
    expect set_status("2a", "live").status() == 200
    set_routers("2a", ["r3", "r1"])
    expect waiting() == "r2:dropped r3:missing"
    fetch_all(["r3"])
    expect waiting() == "r2:dropped" and not oslo_is_ready()
    expect fetch_days("r2") == []
    expect waiting() == "" and oslo_is_ready()
  })
}

test "a dropped router that's gone for good can be forgotten, which changes nothing else" {
  started_with_one_subnet(() => {
    fetch_all(["r1", "r2"])
    expect refusal(engineer().delete("/routers/r2")) == "409 has_subnets"
    set_routers("2a", ["r1"])
    expect set_status("2a", "live").status() == 200
    expect waiting() == "r2:dropped" and not oslo_is_ready()

    expect script().delete("/routers/r2").status() == 403
    for status in [204, 404] { expect engineer().delete("/routers/r2").status() == status }
    expect waiting() == "" and oslo_is_ready()
    expect promised_until() == "2027-04-02T00:00:00.000Z"
    expect fetch_days("r2") == []
  })
}

test "a deleted campaign's subnet isn't a later campaign's" {
  unstarted_with_one_subnet(start_date: "2027-03-26", () => {
    fetch_all(["r1", "r2"])
    expect engineer().delete("/campaigns/move").status() == 204
    add_one_subnet_plan("2027-03-26")
    expect waiting() == "r1:missing r2:missing"
    set_routers("2a", ["r1"])
    expect waiting() == "r1:missing"
  })
}
