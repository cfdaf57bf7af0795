// A fence runs right across the map, among other closures and some water. These tests compare the
// gaps that it's drawn with against the places where a runner can get through it.
import random
import ./course { Course }
import ./plain_closures
import ./terrain { Ground, Terrain }
import ./test_maps { all_cells, level_ground }

const side = 24

// The fence runs from the west edge to the east. It's a barrier, or else the north side of an area.
data Scene { terrain: Terrain, closures: List<Closure>, fence: Closure, legs: List<Leg> }

fn near(cell: Cell, reach: Int, edit rng: random.Rng) -> Cell {
  moved = cell.moved(rng.below(2 * reach + 1) - reach, rng.below(2 * reach + 1) - reach)
  Cell { x: moved.x.clamp(0, side - 1), y: moved.y.clamp(0, side - 1) }
}

// Passages, and the ends of any other barriers, are all close to one place on the fence.
fn make_scene(seed: u32, is_alone: Bool) -> Scene {
  var rng = random.new(seed)
  bend = Cell { x: 8 + rng.below(8), y: 10 + rng.below(4) }
  points: List<Cell> = [
    Cell { x: 0, y: bend.y - 8 + rng.below(17) },
    bend,
    Cell { x: side - 1, y: bend.y - 8 + rng.below(17) },
  ]
  fence = Closure { kind: :barrier, points }

  // Near an area's corners, the ground to the south of the fence is just more of its outline.
  is_area = rng.below(3) == 0
  places = all_cells(side, side).filter(cell => {
    plain_closures.is_on_line([fence], cell) and (not is_area or 5 <= cell.x < side - 5)
  })

  spot = places[rng.below(places.size)]
  corners = [Cell { x: side - 1, y: side - 1 }, Cell { x: 0, y: side - 1 }]
  var list: List<Closure> = [
    if is_area { Closure { kind: :area, points: points + corners } } else { fence },
  ]
  for _ in 0..1 + rng.below(3) {
    start = near(spot, 1, edit rng)
    list.push(Closure { kind: :passage, points: [start, near(start, rng.below(4), edit rng)] })
  }

  var ground = grid.filled_by(side, side, _ => Ground.forest)
  for _ in 0..if is_alone { 0 } else { 1 + rng.below(3) } {
    list.push(Closure {
      kind: :barrier,
      points: [near(spot, 2, edit rng), near(spot, 9, edit rng)],
    })

    ground.set(near(spot, 2, edit rng), :water)
  }

  terrain = level_ground(4.0, ground).with_closures(list)
  controls = List.filled_by(4, _ => near(spot, 6, edit rng))
  Scene { terrain, closures: list, fence, legs: legs.plan(terrain, Course { controls }) }
}

fn flood(starts: [Cell], may_enter: fn(Cell) -> Bool) -> Set<Cell> {
  var found = Set.of(starts), waiting = copy starts
  while waiting.pop() is some(cell) {
    for next in cell.neighbors() {
      if may_enter(next) and found.add(next) { waiting.push(next) }
    }
  }

  found
}

fn Scene.fence_cells(self) -> Set<Cell> {
  Set.of(all_cells(side, side).filter(cell => plain_closures.is_on_line([@fence], cell)))
}

// The cells to the north of the fence, and those to the south.
fn Scene.halves(self) -> (Set<Cell>, Set<Cell>) {
  off_fence = Set.of(all_cells(side, side)).difference(@fence_cells())
  north = flood([Cell { x: 0, y: 0 }], cell => off_fence.has(cell))
  (north, off_fence.difference(north))
}

// The fence's cells that a runner can get to from both sides of it.
fn Scene.crossings(self) -> List<Cell> {
  ((north, south), on_fence) = (@halves(), @fence_cells())
  [from_north, from_south] = [north, south].map(half => {
    open = half.keys().filter(cell => @terrain.is_passable(cell))
    flood(open, cell => on_fence.has(cell) and @terrain.is_passable(cell))
  }) else panic("there are two")

  from_north.intersection(from_south).keys()
}

// Whether unprinted pixels lead from one side of the fence to the other, through cells that
// `may_enter` allows. The fence ends in the middles of its cells, so they have to stay between
// those.
fn Scene.shows_gap(self, scale: Int, may_enter: fn(Cell) -> Bool) -> Bool {
  drawn = of_course(View { terrain: @terrain, scale }, @closures, @legs) else panic("it's closed")
  ((north, south), allowed) = (@halves(), Set.of(all_cells(side, side).filter(may_enter)))
  clear = Set.of(all_cells(side * scale, side * scale).filter(pixel => {
    scale / 2 <= pixel.x <= (side - 1) * scale + scale / 2
      and not drawn.solid.has(pixel)
      and allowed.has(cell_of(pixel, scale))
  }))

  starts = clear.keys().filter(pixel => north.has(cell_of(pixel, scale)))
  flood(starts, pixel => clear.has(pixel)).any(pixel => south.has(cell_of(pixel, scale)))
}

fn cell_of(pixel: Cell, scale: Int) -> Cell { Cell { x: pixel.x / scale, y: pixel.y / scale } }

// In pixels. Lines and gaps are widened in cells under 7 wide.
type Scale = Int where 1 <= it <= 8

test "a line has a gap only where a runner can get through it" (seed: u32, scale: Scale) {
  scene = make_scene(seed, is_alone: each(false, true))
  (crossings, reach) = (scene.crossings(), 1 + 4 / scale)
  expect not scene.shows_gap(scale, cell => {
    crossings.all(gate => max((gate.x - cell.x).abs(), (gate.y - cell.y).abs()) > reach)
  })
}

test "and it does have one there" (seed: u32, scale: Scale) {
  scene = make_scene(seed, is_alone: true)
  expect scene.shows_gap(scale, _ => true) == not scene.crossings().is_empty()
}

// In cells of an even number of pixels, a line is drawn half a pixel off their middles.
test "even if the line is drawn just outside the gate's one cell" {
  (seed, scale) = each((u32(22_564), 2), (u32(42_132), 4))
  expect make_scene(seed, is_alone: true).shows_gap(scale, _ => true)
}
