// The stored data, and the rules that every change to it follows. Each part has one topic's rows,
// then its lookups, and then its rules.
part state/campaigns, state/sites, state/subnets, state/fetches, state/deletions

import error
import json { Json }
import time { Date }
import server/saved_state { Tx }
import server/store
import ./lifetimes { Lifetimes }
import ./prefix { Prefix, SubnetId }

// A script's token has a lower role.
pub const engineer_role = 1

// Names go in paths and in routers' configuration, so they have one spelling and need no escaping.
pub type Name = Text
  where is_name(it),
    "must be 1 to 64 lower-case letters, digits, dots, dashes or underscores, from a letter or digit"

fn is_name(text: Str) -> Bool {
  text.size <= 64
    and text.get(0) is some('a'..='z' | '0'..='9')
    and text.bytes.all(byte => byte is 'a'..='z' | '0'..='9' | '.' | '-' | '_')
}

pub type State {
  pub campaigns: store.Table<Text, Campaign> = store.Table(),
  pub sites: store.Table<(Text, Text), Site> = store.Table(),  // by campaign and name

  // By campaign and ID.
  pub subnets: store.Table<(Text, SubnetId), Subnet, store.InMemory, SubnetIndexes> = store.Table(),

  pub leftovers: store.Table<Text, Leftover> = store.Table(),

  // The `instance` of each campaign that a router has fetched from, by router and campaign. These
  // outlast their campaign, which can have more routers than one change could remove.
  pub readonly fetched_from: store.Table<(Text, Text), Text> = store.Table(),

  // By router. Deleting a campaign leaves these alone too.
  pub readonly last_answers: store.Table<Text, LastAnswer, store.InMemory, AnswerIndexes> =
    store.Table(),
}

pub State is store.Tables

pub const database = saved_state.Database<State>.new()

// Whether the campaigns, the cutover dates and the statuses are the same as in `earlier`.
pub spec fn State.has_plan_of(self, earlier: State) -> Bool {
  (every name: Text { @campaigns.row(name) == earlier.campaigns.row(name) })
    and (every key: (Text, Text) {
      @sites.row(key)?.cutover_date == earlier.sites.row(key)?.cutover_date
    })
    and every key: (Text, SubnetId) {
      @subnets.row(key)?.status == earlier.subnets.row(key)?.status
    }
}

// What's true of all the saved rows, and not only of those that a change edits.
pub spec fn State.is_valid(self) -> Bool {
  (every campaign: Text, name: Text {
    if @sites.row((campaign, name)) is some(site) {
      @campaigns.row(campaign) is some(plan)
        and time.days_between(plan.start_date, site.cutover_date) >= 3
    }
  })
    and every campaign: Text, id: SubnetId {
      if @subnets.row((campaign, id)) is some(subnet) {
        @campaigns.row(campaign) is some(plan)
          and plan.has_room_for(id)
          and @sites.row((campaign, subnet.site)) is not none
      }
    }
}

pub proof fn new_state_is_valid() { claim State {}.is_valid() }

pub State is saved_state.Stored {
  fn rules(before: State, after: State, edit tx: Tx) {
    // A new table won't compile until it's listed here, as a reminder to give it rules.
    State { campaigns: _, sites: _, subnets: _, leftovers: _, fetched_from: _, last_answers: _ } =
      after

    campaign_prefix_rules(before, after, edit tx)
    campaign_lifetime_rules(before, after, edit tx)
    campaign_edit_rules(before, after, edit tx)
    deletion_rules(before, after, edit tx)
    site_rules(before, after, edit tx)
    subnet_site_rules(before, after, edit tx)
    subnet_status_rules(before, after, edit tx)
    subnet_lifetime_rules(before, after, edit tx)
    last_answer_rules(before, after, edit tx)

    // Only the tests that break a rule on purpose skip this.
    if not tx.skips_proof {
      proved require if before.is_valid() { after.is_valid() }
    }
  }
}
