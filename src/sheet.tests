import server/scenarios { day, move_clock }
import ./scenes {
  add_site, add_subnet, engineer, fetch_all, set_routers, set_status, started_with_one_subnet,
  unstarted_with_empty_site, unstarted_with_two_subnets,
}

with scenarios

fn lines(query: Str = "") -> List<Text> {
  reply = engineer().get("/campaigns/move/plan.csv?{query}")
  expect reply.header("content-type") == sheets.content_type
  reply.body.trim_prefix("\u{feff}").lines().map(line => copy line)
}

test "the sheet has each subnet's prefixes, dates and lifetimes for the day" {
  unstarted_with_empty_site(() => {
    expect add_subnet("2a", "oslo", ["r1", "r2"]).status() == 201
    expect lines() == [
      "date,site,subnet_id,status,routers,old_prefix,cutover_date,old_preferred_lifetime,"
        + "old_valid_lifetime,new_prefix,start_date,new_preferred_lifetime,new_valid_lifetime,"
        + "waiting_for",
      "2027-03-01,oslo,0x2a,staged,r1 r2,2001:db8:a:2a::/64,2027-04-01,604800,2505600,"
        + "2001:db8:b:12a::/64,2027-03-03,,,r1:missing r2:missing",
    ]

    move_clock(day * 27)
    expect lines()[1]
      == "2027-03-28,oslo,0x2a,staged,r1 r2,2001:db8:a:2a::/64,2027-04-01,86400,172800,"
        + "2001:db8:b:12a::/64,2027-03-03,604800,2592000,r1:missing r2:missing"
  })
}

test "the sheet can have just one site's staged subnets" {
  unstarted_with_empty_site(() => {
    expect add_site("bergen").status() == 201 and add_subnet("9", "bergen").status() == 201
    for id in ["1", "2"] { expect add_subnet(id).status() == 201 }
    move_clock(day * 2)
    fetch_all(["r1"])
    expect set_status("1", "live").status() == 200

    expect lines().size == 4
    expect lines("site=oslo&status=staged") is [_, row] and row.contains(",oslo,0x2,staged,")
    expect engineer().get("/campaigns/move/plan.csv?site=rome").status() == 404
    expect engineer().get("/campaigns/other/plan.csv").status() == 404
  })
}

fn last_cell() -> Text {
  lines()[1].cut_last(',').1 else panic("a row has several cells")
}

test "the last column has the routers that a subnet is waiting for" {
  started_with_one_subnet(() => {
    fetch_all(["r1"])
    expect last_cell() == "r2:missing"
    fetch_all(["r2"])
    expect last_cell() == ""
    set_routers("2a", ["r3", "r1"])
    expect last_cell() == "r2:dropped r3:missing"

    // A name that a spreadsheet could take for a number is written as it is.
    for name in ["1", "1e5", "3-4"] {
      set_routers("2a", ["r1", "r2", name])
      expect last_cell() == "{name}:missing"
    }
  })
}

test "the sheet's file is named for the campaign and the day" {
  unstarted_with_two_subnets(() => {
    disposition = engineer().get("/campaigns/move/plan.csv").header("content-disposition")
    expect disposition.contains(`filename="move-2027-03-01.csv"`)
  })
}
