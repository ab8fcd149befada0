// The plan as a CSV sheet, with a row for each subnet and today's lifetimes.
import csv
import time { Date }
import server/http { Later, Request, Response, Staff }
import server/sheets
import server/verbs { Verbs }
import ./prefix { SubnetId }
import ./queries
import ./state { database, Name, State, Status }
import ./subnet_facts { SubnetFacts }

pub fn add_routes(edit router: http.Router<Text>) {
  // The largest campaign's sheet grows by 38 MB each time that all of its routers are dropped.
  router.with(http.Options { cpu: 10s, memory: 1 << 30 }, group => {
    group.read("GET /campaigns/:campaign/plan.csv", download)
  })
}

table Column             | format: csv.ColumnFormat {
  date                   | :general
  site                   | :words
  subnet_id              | :general
  status                 | :general
  routers                | :words
  old_prefix             | :general
  cutover_date           | :general
  old_preferred_lifetime | :general
  old_valid_lifetime     | :general
  new_prefix             | :general
  start_date             | :general
  new_preferred_lifetime | :general
  new_valid_lifetime     | :general
  waiting_for            | :words
}

data Wanted is http.Query { site: Name?, status: Status? }

fn download(_: Staff<Text>, request: Request, campaign: Str, query: Later<Wanted>) -> Response {
  wanted = queries.read(request, query)
  today = time.date(Clock.now())
  database.read(request, state => {
    state.check_exists(campaign, wanted.site)

    var sheet = csv.Writer.for_people(',', Column.all.map(column => column.format))
    sheet.write_row(Column.all.map(column => copy column.name))
    for row in state.subnets.all().under(campaign) {
      (_, id) = row.key()
      if row.value().matches(wanted.site, wanted.status) {
        write_subnet(edit sheet, state, campaign, id, today)
      }
    }

    sheets.download("{campaign}-{today}.csv", sheet)
  })
}

fn write_subnet(edit sheet: csv.Writer, state: State, campaign: Str, id: SubnetId, today: Date) {
  facts = SubnetFacts.of(state, campaign, id, today)
  SubnetFacts { subnet, advertise, .. } = facts
  for column in Column.all {
    sheet.write_cell(match column {
      :date => "{today}"
      :site => subnet.site
      :subnet_id => "0x{id}"  // Without the 0x, a spreadsheet would read 1e5 as 100000.
      :status => subnet.status.name
      :routers => subnet.routers.join(" ")
      :old_prefix => "{facts.old_prefix}"
      :cutover_date => "{facts.cutover_date}"
      :old_preferred_lifetime => "{advertise.old_prefix.lifetimes.preferred}"
      :old_valid_lifetime => "{advertise.old_prefix.lifetimes.valid}"
      :new_prefix => "{facts.new_prefix}"
      :start_date => "{facts.start_date}"
      :new_preferred_lifetime => advertise.new_prefix.map(it => "{it.lifetimes.preferred}") else ""
      :new_valid_lifetime => advertise.new_prefix.map(it => "{it.lifetimes.valid}") else ""
      :waiting_for => facts.waiting_for.map(it => "{it.router}:{it.state}").join(" ")
    })
  }

  sheet.end_row()
}
