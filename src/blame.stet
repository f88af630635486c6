// Says when each pull of a recheck happened, and why. One recheck may follow many endings at once.
import ./causes { Cause }
import ./endings { Ending }
import ./kitchens { Kitchen }
import ./labels { Label }

// What a recheck follows. Endings are in order of time.
pub type Trigger = start | change(Cause?) | endings([Ending])

pub data Occasion { at: Moment, cause: Cause? }

// What a node gets from the usual products, once the ending at this position has come.
data Gain { ending: Size, label: Label }

pub type Blame {
  otherwise: Occasion,  // for a pull that no ending explains
  endings: List<Ending> = [],
  gains: Map<Size, List<Gain>> = Map(),  // by node, and only where its label grew
}

// `kitchen` is as the trigger has left it.
pub fn Blame.new(kitchen: Kitchen, trigger: Trigger, now: Moment) -> Blame {
  match trigger {
    :start => Blame { otherwise: Occasion { at: now, cause: none } }
    :change(cause) => Blame { otherwise: Occasion { at: now, cause } }
    :endings(all) => {
      endings = all.filter(ending => ending.branch == kitchen.branch)
      gains = gains_from(endings, kitchen)
      Blame { otherwise: Occasion { at: now, cause: none }, endings, gains }
    }
  }
}

// A label can only grow a few dozen times, so that bounds the work, however many endings there are.
fn gains_from(endings: [Ending], kitchen: Kitchen) -> Map<Size, List<Gain>> {
  var gains = Map<Size, List<Gain>>()
  if endings.is_empty() { return gains }

  links_from = kitchen.links.group_by(link => link.from)
  var labels = List.filled(kitchen.own.size, Label.empty())
  for at, ending in endings {
    source = kitchen.book.find(:ingredient(ending.ingredient)) else continue
    var arrivals: List<(Size, Label)> = [(source, kitchen.own[source])]
    while arrivals.pop() is some((node, brought)) {
      label = labels[node].mixed_with(brought)
      if label == labels[node] { continue }
      labels[node] = label
      gains.get_or_insert(node, []).push(Gain { ending: at, label })
      for link in links_from.get(node) else continue {
        arrivals.push((link.into, link.carries(label)))
      }
    }
  }

  gains
}

// The first ending that made this label false, if any did. `inputs` go straight into its offer.
pub fn Blame.occasion_for(self, label: Label, inputs: [Size]) -> Occasion {
  culprits = inputs.filter_map(input => {
    gains = try @gains.get(input)
    gains.get(gains.partition_point(gain => label.covers(gain.label)))?.ending
  })

  ending = @endings[culprits.min() else return @otherwise]
  Occasion { at: ending.at, cause: Cause { kind: :substitution, id: ending.ingredient } }
}
