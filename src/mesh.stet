// A triangle mesh, as it's read from a file and as it's decoded.
import vectors { Vec3, vec3 }
import ./names { Names }

pub type Point = Vec3<F64>

// The numbers of a triangle's three vertices, counted from 0.
pub type Triangle = [u32; 3]

// Vertices and triangle edges are numbered in 31 bits, and a triangle has three edges.
pub const max_count = (1 << 31) / 3
pub type Count = Int where 0 <= it <= max_count

pub data Mesh { vertices: List<Point>, triangles: List<Triangle>, names: Names = Names {} }

pub spec fn corners_exist(triangles: [Triangle], vertex_count: Int) -> Bool {
  every t in triangles {
    t[0] < vertex_count and t[1] < vertex_count and t[2] < vertex_count
  }
}

pub spec fn Mesh.is_valid(self) -> Bool {
  @vertices.size <= max_count
    and @triangles.size <= max_count
    and corners_exist(@triangles, @vertices.size)
    and @names.are_for(@triangles.size)
}

pub fn Mesh.corners_of(self, triangle: Triangle) -> [Point; 3] {
  [@vertices[triangle[0]], @vertices[triangle[1]], @vertices[triangle[2]]]
}

// Why a mesh file couldn't be read. Only text formats have line numbers.
pub data Unreadable { line: Int?, problem: Problem }

pub table Problem | message: Str {
  bad_vertex      | "a vertex needs three finite numbers"
  bad_corner      | "a face names a vertex that isn't defined above it"
  not_a_triangle  | "a face needs exactly three corners, so triangulate the mesh first"
  unknown_line    | "this isn't part of an OBJ or STL triangle mesh"
  facet_in_name   | "a facet can't be on the same line as a solid's name"
  no_triangles    | "there are no triangles"
  cut_short       | "the file ends in the middle of a solid"
  too_large       | "there are too many vertices or triangles"
}

Unreadable is Shown {
  fn text(self) -> Text {
    if @line is some(number) { "line {number}: {@problem.message}" } else { @problem.message }
  }
}

// A line ends with LF, CR LF or a lone CR, and one file may mix them.
pub inline fn each_line(text: [u8], read_line: fn([u8]) fails Problem) fails Unreadable {
  var number = 0
  for up_to_lf in text.split('\n') {
    for line in up_to_lf.trim_end().split('\r') {
      number += 1
      read_line(line) catch problem { fail Unreadable { line: number, problem } }
    }
  }
}

pub fn parse_point(x: [u8]?, y: [u8]?, z: [u8]?) -> Point fails Problem {
  vec3(parse_coordinate(x), parse_coordinate(y), parse_coordinate(z))
}

fn parse_coordinate(word: [u8]?) -> F64 { word?.to_float() else fail Problem.bad_vertex }
