// What a branch buys in place of an ingredient's usual product.
import server/store

// Without `until`, it lasts until a buyer deletes it.
pub data Substitution { product: Text, until: Moment? = none }

pub Substitution is store.Row {
  version = 2
  fn upgrade(take product: Text) -> Substitution { Substitution { product } }
}

// By branch and ingredient.
pub type Substitutions = store.Table<(Text, Text), Substitution>
