// A branch of the restaurant group, and its equipment.
import ./names { Id, Name }

pub data Branch { name: Name }

pub type FriedRecipes = List<Id> where it.size <= 100

// `oil` is an ingredient, so buyers choose its product as they do any other's.
pub data Fryer { oil: Id, recipes: FriedRecipes }
