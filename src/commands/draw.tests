// What `draw` takes and refuses. src/beam_picture.tests reads its pictures back.
import server/scenarios { CommandResult, read_file_bytes, run_command }
import /test/png_reader
import /src/canvas { Canvas }
import /src/frame { caption, heading, spot }
import ./inputs { hillside, hillside_heights, write_site }
import /src/main { refused, with_empty_disk, with_street }

with scenarios

test "draw takes an antenna's name, and any tilt that the antenna allows" {
  with_street(() => {
    expect run_command("draw scene heights East --out own.png") == CommandResult {}
    expect run_command("draw scene heights East --tilt 4 --out other.png") == CommandResult {}
    expect read_file_bytes("own.png") is some(own)
      and read_file_bytes("other.png") is some(other)
      and own != other

    expect run_command("draw scene heights East --tilt 5 --out x.png")
      == refused("scene: East: the tilt must be 0° to 12° in steps of 2°")
    expect run_command("draw scene heights North --out x.png")
      == refused("scene: there's no antenna named North")
    expect run_command("draw scene heights East --out heights")
      == refused("heights: the output would overwrite it")
  })
}

test "draw counts steps from the lowest tilt, and its heading gives the tilt that was asked for" {
  with_empty_disk(() => {
    write_site(hillside(), hillside_heights)
    expect run_command("draw scene heights Downhill --tilt 4.5 --out beam.png")
      == refused("scene: Downhill: the tilt must be -3.5° to 9° in steps of 2.25°")
    expect read_file_bytes("beam.png") is none

    expect run_command("draw scene heights Downhill --tilt 5.5 --out beam.png") == CommandResult {}
    page = png_reader.decode("beam.png", read_file_bytes("beam.png") else panic("it was written"))
    var expected = Canvas(page.width, 100)
    heading.write(edit expected, spot(30, 24), "Downhill: a 90° by 5° beam, tilted 5.5°")
    caption.write(
      edit expected,
      spot(30, 70),
      "Near edge: 178 m.   Center: 260 m.   Far edge: off the map.   Width: off the map.",
    )

    for y in 0..100 {
      for x in 0..page.width { expect page.at(x, y) == expected.at(x, y) }
    }
  })
}
