// What `draw` takes and refuses. src/beam_picture.tests reads its pictures back.
import server/scenarios { CommandResult, read_file_bytes, run_command }
import /src/main { refused, with_street }

with scenarios

test "draw takes an antenna's name, and any tilt that the antenna allows" {
  with_street(() => {
    expect run_command("draw scene heights East --out own.png") == CommandResult {}
    expect run_command("draw scene heights East --tilt 4 --out other.png") == CommandResult {}
    expect read_file_bytes("own.png") is some(own)
      and read_file_bytes("other.png") is some(other)
      and own != other

    expect run_command("draw scene heights East --tilt 5 --out x.png")
      == refused("scene: East: the tilt must be 0° to 12° in steps of 2°")
    expect run_command("draw scene heights North --out x.png")
      == refused("scene: there's no antenna named North")
    expect run_command("draw scene heights East --out heights")
      == refused("heights: the output would overwrite it")
  })
}
