import vectors { vec3 }
import ./entropy { Encoder }
import ./mesh { Mesh }
import ./samples { turned }

// A bore of 32 sides has 64 points.
fn bore() -> Mesh { turned([(5.0, 0.0), (5.0, 20.0)], 32) }

fn patch_on(survey: Survey) -> Patch {
  shape = Shape { kind: :cylinder, origin: Point.zero(), axis: vec3(0.0, 0.0, 1.0), radius: 500.0 }
  var walker = Walker(survey.topology)
  Patch(survey, edit walker, shape, 5, _ => true) else panic("the bore has a surface")
}

fn written(patch: Patch) -> List<u8> {
  var encoder = Encoder()
  patch.put_description(edit encoder)
  patch.put_cells(edit encoder)
  encoder.finish()
}

fn read_back(bytes: [u8], topology: Topology, is_covered: Bool = false) -> List<Placed> {
  var decoder = Decoder(bytes), walker = Walker(topology)
  var covered = List.filled(topology.triangles.size, is_covered)
  read(edit decoder, topology, edit walker, edit covered)
}

test "a patch reads back, whichever points it leaves to others" (elsewhere: u64) {
  survey = Survey(bore(), 0.01)
  var patch = patch_on(survey)
  patch.give_up(point => (elsewhere >> point) & 1 == 1)
  expect patch.stored_count() == 64 - elsewhere.count_ones()
  expect read_back(written(patch), survey.topology) == patch.placed()
}

test "a bore takes about a byte for each point, with its description" {
  expect written(patch_on(Survey(bore(), 0.01))).size <= 72
}

test "a point that's too far from the surface is left out" {
  var dented = bore()
  dented.vertices[3] += vec3(0.02, 0.0, 0.0)
  placed = patch_on(Survey(dented, 0.01)).placed()
  expect placed.size == 63 and placed.all(each => each.point != 3)
}

test "a patch over another's triangles is refused" {
  survey = Survey(bore(), 0.01)
  expect read_back(written(patch_on(survey)), survey.topology, is_covered: true) fails Damaged {}
}
