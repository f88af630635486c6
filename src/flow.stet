// How allergens spread through a kitchen. Its ingredients, recipes and fryers are numbered nodes.
import ./labels { Allergen, Label, Risk }

// Whatever is in `from` gets into `into`. Through a fryer's oil, only traces of it do.
pub data Link { from: Size, into: Size, is_by_oil: Bool = false }

pub fn Link.carries(self, label: Label) -> Label {
  if @is_by_oil { label.as_traces() } else { label }
}

pub spec fn level(label: Label, allergen: Allergen) -> Int { label.risk(allergen).level }

pub spec fn all_within(links: [Link], node_count: Int) -> Bool {
  every link in links { link.from < node_count and link.into < node_count }
}

// The weakest warning that's enough for the far end of the link.
pub spec fn Link.level_owed(self, labels: [Label], allergen: Allergen) -> Int {
  require @from < labels.size

  at_start = level(labels[@from], allergen)
  if @is_by_oil { min(at_start, Risk.may_contain.level) } else { at_start }
}

// Each label warns of the node's own allergens, and of all that a link brings to it.
pub spec fn are_safe(labels: [Label], own: [Label], links: [Link], allergen: Allergen) -> Bool {
  labels.size == own.size
    and all_within(links, labels.size)
    and every node in 0..own.size { level(labels[node], allergen) >= level(own[node], allergen) }
    and every link in links {
      level(labels[link.into], allergen) >= link.level_owed(labels, allergen)
    }
}

// No labels that are safe have a weaker warning anywhere, so these invent nothing.
pub spec fn are_mildest(labels: [Label], own: [Label], links: [Link]) -> Bool {
  every other: [Label], allergen: Allergen {
    if are_safe(other, own, links, allergen) {
      labels.size == other.size and every node in 0..other.size {
        level(labels[node], allergen) <= level(other[node], allergen)
      }
    }
  }
}

// Returns each node's label, given what each has of its own. The links may be in any order, and
// fryers make loops of them. It takes the fewest passes if those into a node come before those out.
pub fn spread(own: [Label], links: [Link]) -> List<Label> {
  require links.all(link => link.from < own.size and link.into < own.size)
  claim result.size == own.size
  claim every allergen: Allergen { are_safe(result, own, links, allergen) }
  claim are_mildest(result, own, links)

  var labels = copy own
  loop {
    invariant labels.size == own.size and are_mildest(labels, own, links)
    invariant every allergen: Allergen {
      every node in 0..own.size { level(labels[node], allergen) >= level(own[node], allergen) }
    }

    if not follow_each(edit labels, links) { return labels }
  }
}

// Returns whether any label changed.
fn follow_each(edit labels: [Label], links: [Link]) -> Bool {
  proved require all_within(links, labels.size)
  claim every allergen: Allergen {
    every node in 0..labels.size {
      level(labels[node], allergen) >= level((old labels)[node], allergen)
    }
  }

  claim every own: [Label] {
    if are_mildest(old labels, own, links) { are_mildest(labels, own, links) }
  }

  claim if not result {
    every allergen: Allergen {
      every link in links {
        level(labels[link.into], allergen) >= link.level_owed(labels, allergen)
      }
    }
  }

  var has_changed = false
  for at, link in links {
    invariant every own: [Label] {
      if are_mildest(old labels, own, links) { are_mildest(labels, own, links) }
    }

    invariant if not has_changed {
      every allergen: Allergen {
        every done in links[..at] {
          level(labels[done.into], allergen) >= done.level_owed(labels, allergen)
        }
      }
    }

    mixed = labels[link.into].mixed_with(link.carries(labels[link.from]))
    if mixed != labels[link.into] {
      labels[link.into] = mixed
      has_changed = true
    }
  }

  has_changed
}

// If a risk starts only at `reached` nodes, and no link carries it out of them, no other has it.
pub proof fn risk_stays_within(
  reached: [Bool],
  labels: [Label],
  own: [Label],
  links: [Link],
  allergen: Allergen,
  risk: Risk,
) {
  require reached.size == own.size, labels.size == own.size, own.size <= 1 << 48
  require all_within(links, own.size), are_mildest(labels, own, links)
  require every node in 0..own.size {
    if level(own[node], allergen) >= risk.level { reached[node] }
  }

  require every link in links {
    if reached[link.from] and not (link.is_by_oil and risk is :contains) { reached[link.into] }
  }

  claim every node in 0..own.size {
    if level(labels[node], allergen) >= risk.level { reached[node] }
  }

  spec worst = Label.declared([allergen], [])
  spec milder = match risk {
    :contains => Label.declared([], [allergen])
    :may_contain => Label.unknown()
    :unknown | :free => Label.empty()
  }

  spec other = reached.map(is_reached => if is_reached { worst } else { milder })
  prove are_safe(other, own, links, allergen)
}
