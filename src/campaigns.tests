import server/scenarios { anonymous, kill, start }
import ./scenes { add_campaign, engineer, refusal, with_server }

with scenarios

test "a campaign survives a crash, and its name can't be used again" {
  with_server(() => {
    expect add_campaign().status() == 201
    kill()
    start([])
    expect refusal(add_campaign()) == "409 name_taken"
    expect engineer().get("/campaigns/move").text_at("new_prefix") == "2001:db8:b:100::/56"
    expect engineer().get("/campaigns").int_at("campaigns.0.lifetimes.valid") == 2_592_000
  })
}

test "a stranger can't add a campaign" {
  with_server(() => { expect anonymous().post("/campaigns", `{}`).status() == 401 })
}

test "a campaign with a bad field is refused" {
  with_server(() => {
    for name in ["", "..", "Move", "a/b", "a;b"] {
      expect add_campaign(name).text_at("field") == "name"
    }

    expect add_campaign(from: "10.0.0.0/8").text_at("field") == "old_prefix"
    expect add_campaign(to: "2001:db8:b::/80").text_at("field") == "new_prefix"
    expect add_campaign(start_date: "2027-02-30").text_at("field") == "start_date"
  })
}

test "no two prefixes overlap, in one campaign or across them" {
  with_server(() => {
    expect refusal(add_campaign(to: "2001:db8:a:100::/56")) == "409 prefixes_overlap"
    expect add_campaign().status() == 201
    for taken in ["2001:db8:a:100::/56", "2001:db8:b::/48"] {
      expect refusal(add_campaign("next", taken, "2001:db8:d::/48")) == "409 prefixes_overlap"
      expect refusal(add_campaign("next", "2001:db8:c::/48", taken)) == "409 prefixes_overlap"
    }

    expect add_campaign("next", "2001:db8:c::/48", "2001:db8:d::/48").status() == 201
  })
}

fn add_with_lifetimes(preferred: Int, valid: Int) -> scenarios.Reply {
  body = json.object()
    .put("name", "move")
    .put("old_prefix", "2001:db8:a::/48")
    .put("new_prefix", "2001:db8:b::/48")
    .put("start_date", "2027-03-03")
    .object("lifetimes", json.object().put("preferred", preferred).put("valid", valid))
  engineer().post("/campaigns", body.finish())
}

test "a campaign can have lifetimes of its own, if a router could advertise them" {
  with_server(() => {
    for (preferred, valid) in [(3601, 3600), (0, 3600), (-1, 3600), (3600, 0xffff_ffff)] {
      expect add_with_lifetimes(preferred, valid).status() == 400
    }

    expect add_with_lifetimes(3600, 3600).int_at("lifetimes.valid") == 3600
  })
}
