// What a manager could publish in place of a pulled dish, and how its warnings would differ.
import json { Json }
import ./kitchens { Kitchen }
import ./labels { Allergen, Label, LabelView }
import ./menus { Dish, Offer }
import ./names { Id }

pub data ProposedSwap is Json { id: Id, label: LabelView }
pub data Proposal is Json { recipe: Id, label: LabelView, swaps: List<ProposedSwap> = [] }

// `adds` and `drops` are the warnings that would rise and fall, on the dish or any proposed swap.
pub data Review { proposal: Proposal, adds: List<Allergen>, drops: List<Allergen> }

// An offer as it was published, and the label that it would have today.
data Relabelled { offer: Offer, today: Label }

fn Relabelled.adds(self, allergen: Allergen) -> Bool {
  @today.risk(allergen).level > @offer.label.risk(allergen).level
}

// Whatever got the offer pulled may still be in the kitchen, though it was never published.
fn Relabelled.drops(self, allergen: Allergen) -> Bool {
  level = @today.risk(allergen).level
  level < @offer.label.risk(allergen).level
    or (@offer.pull?.actual is some(actual) and level < actual.risk(allergen).level)
}

// Returns none if the dish can't be made.
pub fn review(dish: Dish, kitchen: Kitchen) -> Review? {
  recipe = dish.usual.id
  usual = Relabelled { offer: dish.usual, today: try kitchen.label_to_serve(recipe) }
  swaps = dish.swaps.filter_map(swap => {
    kitchen.label_to_serve(recipe, swap.id).map(today => Relabelled { offer: swap, today })
  })

  Review {
    proposal: Proposal {
      recipe,
      label: usual.today.view(),
      swaps: swaps.map(swap => ProposedSwap { id: swap.offer.id, label: swap.today.view() }),
    },
    adds: Allergen.all.filter(it => usual.adds(it) or swaps.any(swap => swap.adds(it))),
    drops: Allergen.all.filter(it => usual.drops(it) or swaps.any(swap => swap.drops(it))),
  }
}
