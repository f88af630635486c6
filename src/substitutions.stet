// What a branch buys in place of an ingredient's usual product.
import server/store

// Without `until`, it lasts until a buyer deletes it.
pub data Substitution { product: Text, until: Moment? = none }

pub Substitution is store.Row {
  version = 2
  fn upgrade(take product: Text) -> Substitution { Substitution { product } }
}

pub fn Substitution.is_over(self, now: Moment) -> Bool { @until is some(end) and end <= now }

pub data Indexes { ends: store.Index<Moment> }

pub Indexes is store.Indexes<(Text, Text), Substitution> {
  fn add_keys(edit self, _key: (Text, Text), substitution: Substitution) {
    if substitution.until is some(end) { @ends.add(end) }
  }
}

// By branch and ingredient.
pub type Substitutions = store.Table<(Text, Text), Substitution, store.InMemory, Indexes>
