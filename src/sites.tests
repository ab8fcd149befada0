import server/scenarios { kill, start }
import ./scenes { add_campaign, add_site, engineer, refusal, with_server }

with scenarios

test "each site of a campaign has its own cutover date" {
  with_server(() => {
    expect refusal(add_site("oslo")) == "404 not_found"
    expect add_campaign().status() == 201
    expect add_site("oslo", "2027-04-01").status() == 201
    expect add_site("bergen", "2027-05-01").status() == 201
    expect refusal(add_site("oslo", "2027-06-01")) == "409 name_taken"

    kill()
    start([])
    expect engineer().get("/campaigns/move/sites/oslo").text_at("cutover_date") == "2027-04-01"
    expect engineer().get("/campaigns/move/sites").text_at("sites.0.cutover_date") == "2027-05-01"
    expect engineer().get("/campaigns/move/sites/rome").status() == 404
    expect engineer().get("/campaigns/other/sites").status() == 404
  })
}

test "a cutover can't be in the past, or leave a day with no preferred prefix" {
  with_server(() => {
    expect add_campaign(start_date: "2027-03-03").status() == 201
    expect refusal(add_site("oslo", "2027-02-28")) == "409 cutover_in_past"
    expect refusal(add_site("oslo", "2027-03-02")) == "409 cutover_too_near_start"
    expect refusal(add_site("oslo", "2027-03-05")) == "409 cutover_too_near_start"
    expect add_site("oslo", "2027-03-06").status() == 201
  })
}
