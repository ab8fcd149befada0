import server/scenarios { anonymous, kill, start }
import ./scenes { add_campaign, refusal, with_server }

with scenarios

test "a campaign survives a crash, and its name can't be used again" {
  with_server(() => {
    expect add_campaign().status() == 201
    kill()
    start([])
    expect refusal(add_campaign()) == "409 name_taken"
  })
}

test "a stranger can't add a campaign" {
  with_server(() => { expect anonymous().post("/campaigns", `{}`).status() == 401 })
}

test "a campaign with a bad field is refused" {
  with_server(() => {
    for name in ["", "..", "Move", "a/b", "a;b"] {
      expect add_campaign(name).text_at("field") == "name"
    }

    expect add_campaign(from: "10.0.0.0/8").text_at("field") == "old_prefix"
    expect add_campaign(to: "2001:db8:b::/80").text_at("field") == "new_prefix"
    expect add_campaign(start_date: "2027-02-30").text_at("field") == "start_date"
  })
}

test "no two prefixes overlap, in one campaign or across them" {
  with_server(() => {
    expect refusal(add_campaign(to: "2001:db8:a:100::/56")) == "409 prefixes_overlap"
    expect add_campaign().status() == 201
    for taken in ["2001:db8:a:100::/56", "2001:db8:b::/48"] {
      expect refusal(add_campaign("next", taken, "2001:db8:d::/48")) == "409 prefixes_overlap"
      expect refusal(add_campaign("next", "2001:db8:c::/48", taken)) == "409 prefixes_overlap"
    }

    expect add_campaign("next", "2001:db8:c::/48", "2001:db8:d::/48").status() == 201
  })
}
