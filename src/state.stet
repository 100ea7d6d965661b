// The stored data, and the rules that every change to it follows.
import server/saved_state { Tx }
import server/store
import ./animals { Animal }
import ./homes { Home }
import ./inspections { Inspection }

pub type State {
  pub homes: store.Table<Text, Home> = store.Table(),
  pub animals: store.Table<Text, Animal> = store.Table(),

  // Every inspection, by its home, its time and an id of its own.
  pub inspections: store.Table<(Text, Moment, Text), Inspection> = store.Table(),
}

pub State is store.Tables

pub const database = saved_state.Database<State>.new()

pub State is saved_state.Stored {
  fn rules(_before: State, after: State, edit _tx: Tx) {
    // A new table won't compile until it's listed here. Give it a rule, or write `name: _`.
    State { homes: _, animals: _, inspections: _ } = after
  }
}
