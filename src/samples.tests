// Sample meshes for tests, in millimeters.
import math { tau }
import random
import vectors { vec3 }
import ./mesh { Mesh, Point, Triangle }
import ./shape { Frame }

// Turns a profile of (radius, height) about the z axis, and splits each of its lines into `rows`.
// As in a CAD export, the quads' diagonals run either way. Every line has its own vertices.
pub fn turned(profile: [(F64, F64)], segments: Size, rows: Size = 1) -> Mesh {
  var mesh = Mesh { vertices: [], triangles: [] }
  for line in 1..profile.size {
    from = vec3(profile[line - 1].0, 0.0, profile[line - 1].1)
    to = vec3(profile[line].0, 0.0, profile[line].1)
    add_grid(edit mesh, rows, segments, (row, column) => {
      p = if row == rows { to } else { from + (to - from) * (F64(row) / F64(rows)) }
      angle = tau * F64(column % segments) / F64(segments)
      vec3(p.x * angle.cos(), p.x * angle.sin(), p.z)
    })
  }

  mesh
}

// Joins each ring of vertices to the next. Coordinates have six places, as in an exported file.
pub fn tube(rows: Size, sides: Size, place: fn(Int, Int) -> Point) -> Mesh {
  vertices = List.filled_by((rows + 1) * sides, at => {
    place(at / sides, at % sides).map(x => (x * 1e6).round() / 1e6)
  })

  var triangles = List<Triangle>()
  for row in 0..rows { triangles.extend(band(row, row + 1, sides)) }
  Mesh { vertices, triangles }
}

// Joins two of a tube's rings, with quads whose diagonals all run one way.
fn band(from: Size, to: Size, sides: Size) -> List<Triangle> {
  var triangles = List<Triangle>()
  for side in 0..sides {
    next = (side + 1) % sides
    (a, b) = (u32(from * sides + side), u32(from * sides + next))
    (c, d) = (u32(to * sides + side), u32(to * sides + next))
    triangles.extend([[a, b, d], [a, d, c]])
  }

  triangles
}

pub fn on_circle(radius: F64, turns: F64, height: F64) -> Point {
  vec3(radius * (tau * turns).cos(), radius * (tau * turns).sin(), height)
}

pub fn taper(bottom_radius: F64, top_radius: F64, height: F64, sides: Size, rows: Size) -> Mesh {
  tube(rows, sides, (row, side) => {
    share = F64(row) / F64(rows)
    radius = bottom_radius + (top_radius - bottom_radius) * share
    on_circle(radius, F64(side) / F64(sides), height * share)
  })
}

// The sides of a bar, whose outline's corners are at a height of 0.
pub fn bar(outline: [Point], length: F64, rows: Size = 1) -> Mesh {
  tube(rows, outline.size, (row, side) => {
    outline[side] + vec3(0.0, 0.0, length * F64(row) / F64(rows))
  })
}

// The outline of a shaft with a flat at x = `offset`. Its arc has this many sides.
pub fn flatted_circle(radius: F64, offset: F64, sides: Size) -> List<Point> {
  start = (offset / radius).acos() / tau
  List.filled_by(sides + 1, at => {
    on_circle(radius, start + (1.0 - 2.0 * start) * F64(at) / F64(sides), 0.0)
  })
}

// A bore that's 30 long, whose triangles come after a casting's. At each end, four bands of casting
// spread out from its rim, each 2 wide and `flare` high. A vertex is raised by its `bump`.
pub fn boss(radius: F64, sides: Size, flare: F64, bump: fn(Int) -> F64) -> Mesh {
  rings = tube(9, sides, (row, side) => {
    ring = row % 5
    height = if row < 5 { -flare * F64(ring) } else { 30.0 + flare * F64(ring) }
    on_circle(radius + 2.0 * F64(ring), F64(side) / F64(sides), height + bump(ring * sides + side))
  })

  cast = rings.triangles[..8 * sides] + rings.triangles[10 * sides..]
  Mesh { ..rings, triangles: cast + band(0, 5, sides) }
}

// A flanged bush: a flat, a rim, a flat, a taper, a flat and a bore.
pub fn bush(segments: Size, rows: Size = 1) -> Mesh {
  profile = [
    (8.0, 0.0),
    (30.0, 0.0),
    (30.0, 6.0),
    (18.0, 6.0),
    (13.0, 31.0),
    (8.0, 31.0),
    (8.0, 0.0),
  ]
  turned(profile, segments, rows)
}

// A lumpy sheet, with no flat, cylindrical or conical area.
pub fn casting(size: Size, seed: Int) -> Mesh {
  var mesh = Mesh { vertices: [], triangles: [] }, rng = random.new(seed)
  add_grid(edit mesh, size, size, (row, column) => {
    vec3(F64(column) + 0.3 * rng.float(), F64(row) + 0.3 * rng.float(), 0.5 * rng.float())
  })

  mesh
}

// Three flats that meet at a corner. At a tolerance of 1 they're stored at x, y or z = 0.5, and
// their noise is on both sides of an ordinary cell's boundary, so that they pay. Every vertex is
// near the center of a cell along its flat.
pub fn box_corner(size: Size) -> Mesh {
  var mesh = Mesh { vertices: [], triangles: [] }
  for axis in 0..3 {
    add_grid(edit mesh, size, size, (row, column) => {
      var steps = [0.0; 3]
      steps[(axis + 1) % 3] = F64(row)
      steps[(axis + 2) % 3] = F64(column)
      vec3(steps[0], steps[1], steps[2]).map(step => if step == 0.0 { 0.575 } else { 23.0 * step })
    })
  }

  scanned(mesh, 0.01)
}

// This far from its cell on a flat, a vertex is only just within a tolerance of 1, at 0.999.
pub const bump_error = vec3(0.5822, 0.574, 0.574)

// Two flats of 9 by 9 vertices, which at a tolerance of 1 are stored at x = 0.5 and 23.5. Each bump
// is 0.999 from its cell there. The last two vertices are `gap` further out than the first bumps.
pub fn bumpy_flats(bumps: [Int], gap: F64) -> Mesh {
  var mesh = Mesh { vertices: [], triangles: [] }
  for x in [0.5, 23.5] {
    first = mesh.vertices.size
    for at in 0..81 {
      error = if bumps.has(at) { bump_error } else { vec3(0.07, 0.0, 0.0) }
      mesh.vertices.push(vec3(x, 23.0 * F64(at / 9), 23.0 * F64(at % 9)) + error)
      a = u32(first + at)
      if at / 9 < 8 and at % 9 < 8 {
        mesh.triangles.extend([[a, a + 1, a + 10], [a, a + 10, a + 9]])
      }
    }
  }

  for first in [0, 81] {
    mesh.vertices.push(mesh.vertices[first + bumps[0]] + bump_error * gap)
  }

  mesh
}

fn add_grid(edit mesh: Mesh, rows: Size, columns: Size, place: fn(Int, Int) -> Point) {
  first = mesh.vertices.size
  for row in 0..=rows {
    for column in 0..=columns { mesh.vertices.push(place(row, column)) }
  }

  var rng = random.new(first)
  for row in 0..rows {
    for column in 0..columns {
      a = u32(first + row * (columns + 1) + column)
      c = a + u32(columns + 1)
      quad: [Triangle; 2] = if rng.chance(0.5) {
        [[a, a + 1, c + 1], [a, c + 1, c]]
      } else {
        [[a, a + 1, c], [a + 1, c + 1, c]]
      }

      mesh.triangles.extend(quad)
    }
  }
}

// Each coordinate has a normal distribution, so no direction is likelier than another.
pub fn random_vector(edit rng: random.Rng) -> Point {
  vec3(rng.normal(), rng.normal(), rng.normal())
}

pub fn random_direction(edit rng: random.Rng) -> Point {
  random_vector(edit rng).normalize_or_zero()
}

// Turns and moves a mesh at random.
pub fn posed(mesh: Mesh, seed: Int) -> Mesh {
  var rng = random.new(seed)
  frame = Frame.around(random_direction(edit rng))
  offset = random_vector(edit rng) * 200.0
  Mesh { ..mesh, vertices: mesh.vertices.map(vertex => frame.to_world(vertex) + offset) }
}

// Puts the triangles in a random order, each starting at a random corner.
pub fn shuffled(mesh: Mesh, seed: Int) -> Mesh {
  var rng = random.new(seed), mixed = copy mesh
  rng.shuffle(edit mixed.triangles)
  for edit triangle in mixed.triangles {
    first = rng.below(3)
    triangle = [triangle[first], triangle[(first + 1) % 3], triangle[(first + 2) % 3]]
  }

  mixed
}

// Moves each vertex as a scanner's error would. Copies of a vertex stay together.
pub fn scanned(mesh: Mesh, noise: F64) -> Mesh {
  vertices = mesh.vertices.map(vertex => {
    var rng = random.new((vertex.x + 3.1 * vertex.y + 7.3 * vertex.z + 0.0).bits())
    vertex + random_vector(edit rng) * noise
  })

  Mesh { ..mesh, vertices }
}

// Moves each vertex by up to `error` on its own, as if each face had worked out its own corners.
pub fn frayed(mesh: Mesh, error: F64, seed: Int) -> Mesh {
  var rng = random.new(seed)
  vertices = mesh.vertices.map(vertex => {
    direction = random_direction(edit rng)
    vertex + direction * (error * rng.float())
  })

  Mesh { ..mesh, vertices }
}

pub fn distance(a: Point, b: Point) -> F64 { (a.x - b.x).hypot(a.y - b.y).hypot(a.z - b.z) }
