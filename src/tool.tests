// Helpers for the tests that run the real main, and the real C module, on a simulated machine.
import server/scenarios { CommandResult, run_command, write_file }
import ./main
import ./mesh { Triangle }
import ./shapes { as_binary_stl, as_obj, box, point }

// The scan of stope "a" goes 0.5 m too far east, and stops 1 m short of the back.
pub fn planned() -> List<Triangle> { box(point(0, 0, 0), point(4000, 6000, 10_000)) }
pub fn scanned() -> List<Triangle> { box(point(0, 0, 0), point(4500, 6000, 9000)) }

// The machine starts with stope "a" on its disk.
pub fn with_tool(scene: fn()) {
  (design, scan) = (as_obj(planned()), as_binary_stl(scanned()))
  scenarios.run(
    main.main,
    autostart: false,
    files: [("a/design.obj", design), ("a/scan.stl", scan)],
    scene,
  )
}

pub const report_on_a = """
  Stope a: design.obj against scan.stl
  Grid: 9 x 12 x 20 voxels of 500 mm, from (0.000, 0.000, 0.000)

  Class         Voxels       Volume mm3  Volume m3  Of design
  inside both    1,728  216,000,000,000    216.000      90.0%
  overbreak        216   27,000,000,000     27.000      11.3%
  underbreak       192   24,000,000,000     24.000      10.0%
  outside both      24    3,000,000,000      3.000
  whole grid     2,160  270,000,000,000    270.000

  Level            Overbreak m3  Underbreak m3
  5.000 to 10.000        12.000         24.000
  0.000 to 5.000         15.000          0.000
  total                  27.000         24.000

  Wall   Overbreak m3  Underbreak m3
  back          0.000         19.500
  north         0.000          1.000
  east         27.000          1.375
  south         0.000          0.875
  west          0.000          1.250
  total        27.000         24.000

  Thickest spot      Thickness m  Easting  Northing  Elevation
  overbreak, east          0.500    4.250     0.250      0.250
  underbreak, back         1.000    0.750     0.750      9.250
  underbreak, north        0.500    0.250     5.750      9.250
  underbreak, east         0.500    3.750     0.250      9.250
  underbreak, south        0.500    0.250     0.250      9.250
  underbreak, west         0.500    0.250     0.750      9.250

  """

// Measures stope "b", which keeps any other files that it has been given.
pub fn run_on(design: [Triangle], scan: [Triangle], voxel: Int) -> CommandResult {
  write_file("b/design.obj", as_obj(design))
  write_file("b/scan.obj", as_obj(scan))
  run_command("--voxel {voxel} b")
}

// Measures a solid as the design and then as the scan, against one that holds every block.
pub fn run_both_ways(solid: [Triangle]) -> List<CommandResult> {
  around = as_obj(box(point(-1000, -1000, -1000), point(7000, 7000, 7000)))
  write_file("b/design.obj", as_obj(solid))
  write_file("b/scan.obj", around)
  write_file("c/design.obj", around)
  write_file("c/scan.obj", as_obj(solid))
  [run_command("--voxel 1000 b"), run_command("--voxel 1000 c")]
}

// The cubic meters that are inside both the design and the scan.
pub fn inside_both(result: CommandResult) -> Int? {
  line = try result.stdout.lines().first_where(line => line.starts_with("inside both"))
  (try line.words().get(2)).to_int()
}

pub fn expect_refusal(arguments: Str, reason: Str) {
  expect run_command(arguments) == CommandResult { exit_code: 1, stderr: "stope-solid: {reason}\n" }
}

pub const crossed_shells = "a shell is partly inside others that face the opposite way"

pub const hollow = "a surface in it encloses nothing, as when each face is written twice"

pub fn expect_hollow(result: CommandResult, file: Str) {
  expect result.exit_code == 1 and result.stdout == ""
  expect result.stderr.starts_with("stope-solid: b: {file}: {hollow}. It has a corner at")
}

// How the report ends if a design of 10 by 10 by 20 m has broken 3 m further east.
pub const three_meters_east = """
  Class         Voxels         Volume mm3  Volume m3  Of design
  inside both    2,000  2,000,000,000,000      2,000     100.0%
  overbreak        600    600,000,000,000        600      30.0%
  underbreak         0                  0          0       0.0%
  outside both       0                  0          0
  whole grid     2,600  2,600,000,000,000      2,600

  Level             Overbreak m3  Underbreak m3
  15.000 to 20.000           150              0
  10.000 to 15.000           150              0
  5.000 to 10.000            150              0
  0.000 to 5.000             150              0
  total                      600              0

  Wall   Overbreak m3  Underbreak m3
  east            600              0
  total           600              0

  Thickest spot    Thickness m  Easting  Northing  Elevation
  overbreak, east        3.000   12.500     0.500      0.500

  """
