// What staff see of a published dish, in a publication or in the list of pulls.
import format
import json { Json }
import /src/causes { Cause }
import /src/labels { LabelView }
import /src/menus { Dish, Offer }

data PullView is Json { at: Moment, actual: LabelView?, cause: Cause? }
data PublishedOffer is Json { id: Text, name: Text, label: LabelView, pulled: PullView? }
pub data PublishedDish is Json { usual: format.Flat<PublishedOffer>, swaps: List<PublishedOffer> }

pub fn published_dish(dish: Dish) -> PublishedDish {
  PublishedDish {
    usual: format.Flat(published_offer(dish.usual, dish.causes)),
    swaps: dish.swaps.map(swap => published_offer(swap, dish.causes)),
  }
}

fn published_offer(offer: Offer, causes: [Cause]) -> PublishedOffer {
  pulled = offer.pull.map(pull => PullView {
    at: pull.at,
    actual: pull.actual.map(label => label.view()),
    cause: pull.cause.map(at => causes[at]),
  })

  PublishedOffer { id: offer.id, name: offer.name, label: offer.label.view(), pulled }
}
