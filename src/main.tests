// These tests run the real main on a simulated machine. They cover the command line, the exit codes
// and saving. end_to_end/ has a file for each other subject.
import server/scenarios {
  CommandResult, check_all_or_nothing, check_concurrent, read_file, read_file_bytes, run_command,
  start_command, write_file,
}

import ./end_to_end/steps { failure, saved_bytes }

pub const corner = "v 0 0 0\nv 23 0 0\nv 0 23.1 0\nv 0 0 22.9\nf 1 3 2\nf 1 2 4\nf 2 3 4\nf 3 1 4\n"

pub fn with_tool(scene: fn()) {
  scenarios.run(main, autostart: false, files: [("corner.obj", corner)], scene)
}

test "a mesh comes back rounded, with the same faces" with scenarios {
  with_tool(() => {
    encoding = run_command("encode corner.obj corner.mpc --tolerance 1")
    model = read_file_bytes("corner.mpc") else panic("the model wasn't saved")
    expect encoding.exit_code == 0 and encoding.stdout.contains("model:     {model.size} bytes")
    expect run_command("decode corner.mpc back.obj") == CommandResult {}
    expect read_file("back.obj") == corner.replace("23.1", "23").replace("22.9", "23")
  })
}

test "--quiet saves the same model, and prints no report" with scenarios {
  with_tool(() => {
    expect run_command("encode corner.obj loud.mpc -t 1").exit_code == 0
    expect run_command("encode corner.obj quiet.mpc -t 1 --quiet") == CommandResult {}
    expect read_file_bytes("quiet.mpc") == read_file_bytes("loud.mpc")
  })
}

test "an input that can't be used exits with 1, and nothing is written" with scenarios {
  with_tool(() => {
    write_file("quad.obj", corner + "f 1 2 3 4\n")
    expect run_command("encode quad.obj out -t 1")
      == failure(1, "line 9: a face needs exactly three corners, so triangulate the mesh first")
    expect run_command("encode corner.obj out -t 1e-15")
      == failure(1, "64-bit floats can't round the vertex at 0 23.1 0 to this tolerance")
    expect run_command("decode corner.obj out")
      == failure(1, "this isn't a model that this version of partcoder can read")

    expect run_command("encode corner.obj whole.mpc -t 1").exit_code == 0
    whole = read_file_bytes("whole.mpc") else panic("the model was just saved")
    write_file("cut.mpc", whole[..whole.size - 1])
    expect run_command("decode cut.mpc out") == failure(1, "the model is damaged or incomplete")
    expect read_file_bytes("out") is none
  })
}

test "a wrong command line or a missing file exits with 2" with scenarios {
  with_tool(() => {
    for option in ["", "-t 0", "-t -1", "-t nan", "-t inf", "-t fine"] {
      expect run_command("encode corner.obj out {option}").exit_code == 2
    }

    expect run_command("decode x out") == failure(2, "\"x\": no such file or folder")
    expect run_command("--help").stdout.contains("usage")
  })
}

test "the input is never overwritten" with scenarios {
  with_tool(() => {
    for command in ["encode corner.obj ./corner.obj -t 1", "decode corner.obj corner.obj"] {
      expect run_command(command) == failure(2, "the output would overwrite the input")
    }

    expect read_file("corner.obj") == corner

    expect run_command("encode corner.obj corner.mpc -t 1").exit_code == 0
    model = saved_bytes("corner.mpc")
    expect run_command("decode corner.mpc ./corner.mpc")
      == failure(2, "the output would overwrite the input")
    expect saved_bytes("corner.mpc") == model
  })
}

test "whatever fails, the output is whole or isn't there" with scenarios {
  with_tool(() => {
    check_all_or_nothing("encode corner.obj corner.mpc -t 1")
    expect run_command("encode corner.obj corner.mpc -t 1").exit_code == 0
    check_all_or_nothing("decode corner.mpc back.obj")
    check_all_or_nothing("decode corner.mpc back.stl")
  })
}

test "two runs that save one model act as if one ran after the other" with scenarios {
  with_tool(() => check_concurrent("encode corner.obj out -t 1", "encode corner.obj out -t 0.1"))
}

test "if nobody reads the report, the model is still saved" with scenarios {
  with_tool(() => {
    process = start_command("encode corner.obj corner.mpc -t 1")
    process.close_output()
    expect process.wait_for_exit(1m) == 141
    expect run_command("decode corner.mpc back.obj") == CommandResult {}
  })
}
