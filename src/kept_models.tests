// A model from each version of the format, as the encoder of its day wrote it. Models that people
// have downloaded have to stay readable, so these files are never made again.

// `mixed_mesh` in codec.tests, at a tolerance of 0.0001.
pub const mixed_v1: [u8] = embed "../test/mixed_part_v1.mpc"

// `hub` in end_to_end/steps.tests, an assembly with no surfaces, at 0.01.
pub const hub_v2: [u8] = embed "../test/hub_v2.mpc"

// `dented_bore` in end_to_end/versions.tests, at 0.01. The first is from before partcoder wrote
// STL, and the last has a name.
pub const bore_v1: [u8] = embed "../test/bore_v1.mpc"
pub const bore_v3: [u8] = embed "../test/bore_v3.mpc"
pub const bore_v4: [u8] = embed "../test/bore_v4.mpc"
