// What's made of the way that shells face, and of their order. These tests call the real C module.
import server/scenarios { run_command, write_file }
import ./grids { grid_around }
import ./lattice { LargeBlock }
import ./shapes {
  as_obj, as_text_stl, both_ways, box, closed, cube, inside_out, inside_out_if, interleaved, point,
  shuffled,
}
import ./tool { crossed_shells, expect_refusal, planned, run_both_ways, with_tool }

fn settle(triangles: [Triangle]) -> List<Triangle> { settled(closed(triangles), 1).triangles }

test "among many shells in any order, pillars stay and only the strays are turned" (seed: u64) {
  pillars = List.filled_by(3, at => box(point(70 * at + 1, 1, 1), point(70 * at + 68, 3, 3)))
  strays = List.filled_by(3, at => box(point(70 * at, 5, 0), point(70 * at + 69, 7, 2)))
  void = box(point(0, 0, 0), point(210, 4, 4)) + pillars.flat_map(pillar => inside_out(pillar))
  given = shuffled(void + strays.flat_map(stray => inside_out(stray)), seed)
  expected = shuffled(void + strays.flat_map(stray => stray), seed)
  expect settle(given) == expected
  expect settle(inside_out(given)) == inside_out(expected)
}

test "a shell that sticks out by one voxel is refused, wherever in a row that is" {
  end = each(3, 63, 64, 65, 128)
  void = box(point(0, 0, 0), point(end, 3, 3))
  pillar = inside_out(box(point(1, 1, 1), point(end, 2, 2)))
  expect settle(void + pillar) == void + pillar
  expect settle(void + inside_out(box(point(1, 1, 1), point(end + 1, 2, 2)))) fails Crossed { .. }
}

test "a prior file's shells go by the stope's grid alone" {
  drive = box(point(-5_000_000, 0, 0), point(5_000_000, 4, 4))
  rib = inside_out(box(point(1, 1, 1), point(3, 9000, 3)))
  given = closed(drive + rib)

  // The rib is a pillar on one grid, is a void on another, and is both on the last.
  pillared = settled_prior(given, grid_around(cube(4)))
  expect pillared.triangles == drive + rib and pillared.roles.count(it => it == :pillar) == rib.size
  expect settled_prior(given, grid_around(box(point(0, 4, 0), point(4, 8, 4))))
    == closed(drive + inside_out(rib))
  expect settled_prior(given, grid_around(cube(5))) fails Crossed { .. }
}

test "a design's shell that's inside out has its walls' true names" with scenarios {
  expected = """
    Wall   Overbreak m3  Underbreak m3
    east         60.000          0.000
    total        60.000          0.000
    """
  corner = point(6000, 0, 0)
  with_tool(() => {
    write_file(
      "a/design.obj",
      as_obj(planned() + inside_out(box(corner, point(8000, 6000, 10_000)))),
    )
    write_file("a/scan.stl", as_text_stl(planned() + box(corner, point(9000, 6000, 10_000))))
    expect run_command("--voxel 500 a").stdout.contains(expected)
  })
}

test "a scan's shells that overlap and face opposite ways don't cancel out" with scenarios {
  south = box(point(0, 0, 0), point(4000, 5000, 10_000))
  north = box(point(0, 2000, 0), point(4000, 6000, 10_000))
  with_tool(() => {
    write_file("a/scan.stl", as_text_stl(south + inside_out(north)))
    expect_refusal("a", "a: scan.stl: {crossed_shells}. It has a corner at (0.000, 6.000, 0.000)")
  })
}

test "the way that shells face can make a pillar or get them refused, and changes nothing else" (
  one: LargeBlock,
  other: LargeBlock,
  is_turned: [Bool; 2],
) with scenarios {
  (small, large) = if one.is_within(other) { (one, other) } else { (other, one) }
  with_tool(() => {
    results = run_both_ways(
      inside_out_if(is_turned[0], one.in_meters()) + inside_out_if(is_turned[1], other.in_meters())
    )
    if is_turned[0] == is_turned[1] or one.cells_shared_with(other) == 0 {
      expect results == run_both_ways(one.in_meters() + other.in_meters())
    } else if not small.is_within(large) {
      expect results.all(result => result.exit_code == 1 and result.stderr.contains(crossed_shells))
    } else {
      expect results == run_both_ways(large.in_meters() + inside_out(small.in_meters()))
    }
  })
}

test "shells that share a corner are told apart, even if their triangles alternate" with scenarios {
  expected = """
    Wall   Overbreak m3  Underbreak m3
    east             32              0
    total            32              0
    """
  corner = point(6000, 6000, 10_000)
  (lower, upper) = (box(point(0, 0, 0), corner), box(corner, point(10_000, 10_000, 14_000)))
  with_tool(() => {
    write_file("b/design.obj", as_obj(interleaved(lower, inside_out(upper))))
    write_file("b/scan.obj", as_obj(lower + box(corner, point(12_000, 10_000, 14_000))))
    expect run_command("--voxel 1000 b").stdout.contains(expected)

    crossing = inside_out(box(point(0, 0, 0), point(8000, 2000, 8000)))
    write_file("b/scan.obj", as_obj(interleaved(lower, crossing)))
    expect_refusal("b", "b: scan.obj: {crossed_shells}. It has a corner at (0.000, 2.000, 0.000)")
  })
}

// A box with a corner at (3, 3, 3), and with none, some or all of its triangles turned over.
data Petal { lengths: [Reach; 3], is_lower: Bool, turned: Quarters }
type Reach = Int where 1 <= it <= 3
type Quarters = Int where 0 <= it <= 4

fn Petal.triangles(self) -> List<Triangle> {
  [x, y, z] = @lengths.map(it => if @is_lower { 3000 - 1000 * it } else { 3000 + 1000 * it })
    else panic("there are three axes")

  (hub, tip) = (point(3000, 3000, 3000), point(x, y, z))
  outward = if @is_lower { box(tip, hub) } else { box(hub, tip) }
  inside_out(outward[..3 * @turned]) + outward[3 * @turned..]
}

fn share_an_edge(one: [Triangle], other: [Triangle]) -> Bool {
  sides = one.flat_map(triangle => copy triangle.sides()[..])
  other.any(triangle => triangle.sides().any(side => sides.has(side) or sides.has(side.reversed())))
}

fn expect_same_in_any_order(triangles: [Triangle], seed: u64) {
  with_tool(() => {
    results = run_both_ways(triangles)
    expect run_both_ways(triangles.reversed()) == results
    expect run_both_ways(shuffled(triangles, seed)) == results
  })
}

test "shells that share only corners get the same report or refusal in any order" (
  petals: [Petal; 4],
  seed: u64,
) with scenarios {
  var triangles = List<Triangle>()
  for petal in petals {
    if not share_an_edge(triangles, petal.triangles()) { triangles += petal.triangles() }
  }

  expect_same_in_any_order(triangles, seed)
}

test "order doesn't decide between shells of one size, or halves of one shell" with scenarios {
  (low, high) = (cube(3000), box(point(3000, 3000, 3000), point(6000, 6000, 6000)))
  inner = box(point(1000, 1000, 1000), point(2000, 2000, 2000))
  triangles =
    each(low + inside_out(inner) + inside_out(high), low + inside_out(inner[..6]) + inner[6..])
  expect_same_in_any_order(triangles, 1)
}

test "order doesn't decide whether a two-sided surface is flat" with scenarios {
  tray = box(point(4000, 0, 0), point(6000, 6000, each(400, 500)))
  expect_same_in_any_order(cube(3000) + both_ways(tray), 1)
}
