// Looks for a layout in which every link reaches.
import ./layout { Layout, Route }
import ./order
import ./shape { Shape }

pub data GaveUp { overflows: List<Route> }

pub fn first_layout(shape: Shape) -> Layout { Layout.of(shape, order.by_distance(shape)) }

pub fn fit(shape: Shape) -> Layout fails GaveUp {
  first = first_layout(shape)
  overflows = first.overflows(shape)
  if not overflows.is_empty() { fail GaveUp { overflows } }
  first
}
