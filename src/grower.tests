import ./fitter { Fitter }
import ./flats { is_whole_face }
import ./samples { turned }
import ./seams { Seams }

// A shaft of 24 sides: 48 triangles of cylinder, 48 of a slight taper, and 48 of a flat end.
fn with_shaft(scene: fn(edit Grower, edit Fitter)) {
  mesh = turned([(500.0, 0.0), (500.0, 900.0), (450.0, 1500.0), (100.0, 1500.0)], 24)
  (seams, points) = Seams.find(mesh.vertices, 1.0)
  topology = seams.join(mesh.triangles)
  geometry = Geometry(topology, points)
  var grower = Grower(geometry), fitter = Fitter(geometry)
  scene(edit grower, edit fitter)
}

test "one of a triangle's strips stays in its band, and the fit to it covers the band" {
  with_shaft((edit grower, edit fitter) => {
    strips = [30, 31, 32].filter_map(edge => grower.strip(edge))
    band = strips.first_where(strip => strip.all(t => t < 48)) else panic("no strip is in the band")
    cylinder = fitter.fitted(:cylinder, band) else panic("the strip doesn't fit a cylinder")
    expect grower.cover(cylinder, 10).sorted() == List.filled_by(48, i => u32(i))

    grower.reserve([0, 1, 20, 21])
    expect grower.cover(cylinder, 10).size == 18
  })
}

test "a sample spreads over a slight bend, and stops at a crease" {
  with_shaft((edit grower, edit fitter) => {
    side = grower.widened([10], 1000)
    expect side.size == 96 and is_whole_face(edit grower, side)
    expect not is_whole_face(edit grower, side.filter(triangle => triangle < 48))
    expect fitter.fitted(:cylinder, side) is none
  })
}
