// The stored data, and the rules that every change to it has to pass.
import server/private_rows { Private }
import server/saved_state { Tx }
import server/store

pub type Title = Text where 1 <= it.size <= 200

pub data Site { name: Title, founder: Text }

pub data SiteIndexes { founder: store.Index<Text> }

pub SiteIndexes is store.Indexes<Text, Private<Site>> {
  fn add_keys(edit self, _site: Text, row: Private<Site>) {
    @founder.add(row.read_for_index(@founder).founder)
  }
}

// The owner of every Private row is its site.
pub type State {
  pub sites: store.Table<Text, Private<Site>, store.InMemory, SiteIndexes> = store.Table(),
}

pub State is store.Tables

pub const database = saved_state.Database<State>.new()

pub State is saved_state.Stored {
  keeps_members = true

  fn rules(before: State, after: State, edit tx: Tx) {
    State { sites } = after  // A new table won't compile until it's listed here.

    tx.guard_rule(
      "a site is never changed or removed",
      sites.all_old_rows(before.sites, _ => false),
    )
  }
}
