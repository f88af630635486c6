// Finds where a label's warnings come from, by following the links that derived it backward.
import graph { Graph }
import ./cookbooks { Node }
import ./kitchens { Kitchen }
import ./labels { Label }

// Something that adds to a dish's label. `label` is what reaches the dish from it.
pub data Source { number: Size, label: Label }

pub type Trace {
  kitchen: read Kitchen,
  // Each node that gets into the dish, and the next one on its way there, if it doesn't go straight
  // in. Nearer nodes come first.
  next_step: Map<Size, Size?>,
  // This many of the first are really in the dish. The rest only share its oil.
  direct_count: Size,
}

// `inputs` is what goes straight into the dish.
pub fn Trace.new(kitchen: Kitchen, inputs: [Size]) -> Trace {
  var next_step = Map<Size, Size?>()
  for input in inputs { next_step[input] = none }

  // Going without the oil first means that "contains" is never explained by a fryer.
  search(edit next_step, backward(kitchen, follows_oil: false))
  direct_count = next_step.size
  search(edit next_step, backward(kitchen, follows_oil: true))
  Trace { kitchen, next_step, direct_count }
}

fn backward(kitchen: Kitchen, follows_oil: Bool) -> Graph {
  links = kitchen.links.filter(link => follows_oil or not link.is_by_oil)
  edges = links.map(link => (Int(link.into), Int(link.from)))
  Graph.from_edges(kitchen.own.size, edges) else panic("links only join the kitchen's nodes")
}

fn search(edit next_step: Map<Size, Size?>, inputs: Graph) {
  var queue = Deque<Size>()
  for node, _ in next_step { queue.push_back(node) }
  while queue.pop_front() is some(node) {
    for input in inputs.successors(node) {
      if next_step.has(input) { continue }
      next_step[input] = node
      queue.push_back(input)
    }
  }
}

pub fn Trace.sources(self) -> List<Source> {
  var found = List<Source>()
  for at, number in @next_step.keys() {
    own = @kitchen.own[number]
    if own == Label.empty() { continue }
    found.push(Source { number, label: if at < @direct_count { own } else { own.as_traces() } })
  }

  found
}

// One way that the source gets in, from the dish's own part down to the source.
pub fn Trace.path_to(self, source: Source) -> List<Node> {
  var path = List<Node>(), step: Size? = source.number
  while step is some(number) {
    path.push(@kitchen.node_at(number))
    step = @next_step[number]
  }

  path.reversed()
}
