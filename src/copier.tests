import ./order
import ./samples { sample }

test "an attempt that's in time keeps its whole allowance until the search has gone on for long" {
  (parents, leaves) = (List.filled_by(300, i => "p{i}"), List.filled_by(500, i => "s{i}"))
  shape = Shape.of(
    sample(
      "r 1200 {parents.join("= ")}=; {parents.join(" 65000 tree; ")} 65000 tree; "
        + "tree 1000 {leaves.join(" ")}; {leaves.join(" 1; ")} 1"
    )
  )

  parents_first = order.by_distance(shape)
  (placed, is_whole) = each((0, true), (frugal_after - 1, true), (frugal_after, false))
  var copier = Copier { parents_first, placed }
  found = copier.depth_first(shape)
  expect (found.size == 1 + 300 * 502) == is_whole
  expect copier.placed == placed + found.size
}
