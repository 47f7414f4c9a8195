// Says how much each attempt may copy. A search can make some fifty attempts, and one that copies
// all that it may takes seconds, so the later ones get less if the earlier ones were long.
import ./schedule { Allowance }
import ./shape { NodeId, Shape }

// An attempt stops copying here, long before it would fill a machine's memory.
const max_copies = Allowance { bytes: 1 << 32, tables_and_links: 10_000_000 }

// Once a search has placed this many pieces, which takes about five seconds, an attempt also stops
// copying in a long jam. There each copy is too late for its link, and only calls for more.
const impatient_after = 6_000_000
const long_jam = 100_000

// After this many, which take over half a minute, an attempt only gets a few copies.
const frugal_after = 80_000_000
const few_copies = 200_000

// `parents_first` has each table once, after its parents.
pub type Copier { parents_first: [NodeId], placed: Int = 0 }

pub fn Copier.new(parents_first: [NodeId]) -> Copier { Copier { parents_first } }

pub fn Copier.depth_first(edit self, shape: Shape) -> List<NodeId> {
  claim shape.points_forward(result)

  order = schedule.depth_first(shape, shape.weights(@parents_first), @allowance())
  @placed += order.size
  order
}

fn Copier.allowance(self) -> Allowance {
  var allowance = max_copies
  if @placed >= impatient_after { allowance.late_in_a_row = long_jam }
  if @placed >= frugal_after { allowance.tables_and_links = few_copies }
  allowance
}
