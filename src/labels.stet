// Allergens, and what a label says about each one.
import json { Json }
import server/store

// The 14 that UK and EU menus have to declare. Labels are saved by `bit`, so don't reassign one.
pub table Allergen | bit: u16 {
  celery           | 0x0001
  crustaceans      | 0x0002
  eggs             | 0x0004
  fish             | 0x0008
  gluten           | 0x0010
  lupin            | 0x0020
  milk             | 0x0040
  molluscs         | 0x0080
  mustard          | 0x0100
  peanuts          | 0x0200
  sesame           | 0x0400
  soya             | 0x0800
  sulphites        | 0x1000
  tree_nuts        | 0x2000
}

pub Allergen is Json

// What a label says of one allergen. A higher level is a stronger warning.
pub table Risk | level: Int {
  free         | 0
  unknown      | 1
  may_contain  | 2
  contains     | 3
}

// `contained` and `traces` are sets of `Allergen.bit`.
pub type Label { contained: u16, traces: u16, has_unknown: Bool }
pub Label is store.Row
pub Label is Equal

fn has(bits: u16, allergen: Allergen) -> Bool { (bits & allergen.bit) != 0 }

proof fn union_has_both(a: u16, b: u16) {
  claim every allergen: Allergen {
    has(a | b, allergen) == (has(a, allergen) or has(b, allergen))
  }
}

pub fn Label.risk(self, allergen: Allergen) -> Risk {
  if has(@contained, allergen) { return :contains }
  if has(@traces, allergen) { return :may_contain }
  if @has_unknown { :unknown } else { :free }
}

pub fn Label.empty() -> Label {
  claim every allergen: Allergen { result.risk(allergen) is :free }

  Label { contained: 0, traces: 0, has_unknown: false }
}

pub fn Label.unknown() -> Label {
  claim every allergen: Allergen { result.risk(allergen) is :unknown }

  Label { contained: 0, traces: 0, has_unknown: true }
}

// The label for a supplier's complete list.
pub fn Label.declared(contains: [Allergen], may_contain: [Allergen]) -> Label {
  claim every allergen: Allergen {
    result.risk(allergen)
      == if contains.has(allergen) {
        Risk.contains
      } else if may_contain.has(allergen) {
        Risk.may_contain
      } else {
        Risk.free
      }
  }

  Label { contained: bits_of(contains), traces: bits_of(may_contain), has_unknown: false }
}

fn bits_of(allergens: [Allergen]) -> u16 {
  claim every allergen: Allergen { has(result, allergen) == allergens.has(allergen) }

  var bits: u16 = 0
  for at, listed in allergens {
    invariant every allergen: Allergen { has(bits, allergen) == allergens[..at].has(allergen) }

    bits |= listed.bit
  }

  bits
}

// The label of two things served together, which has the stronger warning about each allergen.
pub fn Label.mixed_with(self, other: Label) -> Label {
  claim every allergen: Allergen {
    result.risk(allergen).level == max(@risk(allergen).level, other.risk(allergen).level)
  }

  proof union_has_both(@contained, other.contained)
  proof union_has_both(@traces, other.traces)
  Label {
    contained: @contained | other.contained,
    traces: @traces | other.traces,
    has_unknown: @has_unknown or other.has_unknown,
  }
}

// What this food passes on to others that are fried in the same oil.
pub fn Label.as_traces(self) -> Label {
  claim every allergen: Allergen {
    result.risk(allergen).level == min(@risk(allergen).level, Risk.may_contain.level)
  }

  proof union_has_both(@traces, @contained)
  Label { contained: 0, traces: @traces | @contained, has_unknown: @has_unknown }
}

// Whether this label may stand on a food whose real label is `actual`.
pub fn Label.covers(self, actual: Label) -> Bool {
  claim result == every allergen: Allergen { actual.risk(allergen).level <= @risk(allergen).level }

  Allergen.all.all(allergen => actual.risk(allergen).level <= @risk(allergen).level)
}

// A label as clients see it. Each allergen is in exactly one of the lists.
pub data LabelView is Json {
  contains: List<Allergen>,
  may_contain: List<Allergen>,
  unknown: List<Allergen>,
  free_of: List<Allergen>,
}

pub spec fn LabelView.shows(self, label: Label) -> Bool {
  every allergen: Allergen {
    @contains.has(allergen) == (label.risk(allergen) is :contains)
      and @may_contain.has(allergen) == (label.risk(allergen) is :may_contain)
      and @unknown.has(allergen) == (label.risk(allergen) is :unknown)
      and @free_of.has(allergen) == (label.risk(allergen) is :free)
  }
}

pub spec fn LabelView.is_complete(self) -> Bool {
  every allergen: Allergen {
    @contains.count(it => it == allergen)
        + @may_contain.count(it => it == allergen)
        + @unknown.count(it => it == allergen)
        + @free_of.count(it => it == allergen)
      == 1
  }
}

// This is only in doubt for a label that a client has sent.
pub fn LabelView.lists_each_once(self) -> Bool {
  claim result == @is_complete()

  listed = @contains + @may_contain + @unknown + @free_of
  Allergen.all.all(allergen => listed.count(it => it == allergen) == 1)
}

pub fn LabelView.matches(self, label: Label) -> Bool {
  claim result == @shows(label)

  Allergen.all.all(allergen => {
    risk = label.risk(allergen)
    @contains.has(allergen) == (risk is :contains)
      and @may_contain.has(allergen) == (risk is :may_contain)
      and @unknown.has(allergen) == (risk is :unknown)
      and @free_of.has(allergen) == (risk is :free)
  })
}

pub fn Label.view(self) -> LabelView {
  claim result.shows(self) and result.is_complete()

  LabelView {
    contains: @allergens_at(:contains),
    may_contain: @allergens_at(:may_contain),
    unknown: @allergens_at(:unknown),
    free_of: @allergens_at(:free),
  }
}

fn Label.allergens_at(self, risk: Risk) -> List<Allergen> {
  claim every allergen: Allergen { result.has(allergen) == (@risk(allergen) == risk) }
  claim every allergen: Allergen { result.count(it => it == allergen) <= 1 }

  Allergen.all.filter(allergen => @risk(allergen) == risk)
}
