// Unpacks the PNG files that the program writes, and fails unless a file is sound in every part.
import crc
import error
import gzip
import /src/canvas { Area, Canvas, Color }

// `name` is only for the messages.
pub fn decode(name: Str, file: [u8]) -> Canvas {
  check(file.starts_with([0x89, 'P', 'N', 'G', '\r', '\n', 0x1a, '\n']), "{name} isn't a PNG")

  var at = 8, kinds = List<Text>(), compressed = List<u8>()
  while file.be32(at) is some(size) {
    chunk = file[at + 4..][..4 + Int(size)]
    check(file.be32(at + 4 + chunk.size) == crc.crc32(0, chunk), "{name} has a wrong checksum")
    kinds.push(chunk[..4].utf8_lossy())
    if chunk.starts_with("IDAT") { compressed.extend(chunk[4..]) }
    at += 8 + chunk.size
  }

  check(kinds == ["IHDR", "IDAT", "IEND"] and at == file.size, "{name} has the chunks {kinds}")
  check(file[24..29] == [8, 2, 0, 0, 0], "{name} isn't 8-bit RGB")
  (some(width), some(height)) = (file.be32(16), file.be32(20)) else panic("its header is whole")

  // Each row starts with its filter's number.
  (rows, row_size) = (gzip.decompress(compressed, format: :zlib), 1 + 3 * Int(width))
  check(rows.size == row_size * height, "{name} isn't of the size that it says")
  check(rows.chunks(row_size).all(row => row[0] == 0), "{name} has a filtered row")

  var page = Canvas(width, height)
  page.paint(Area { left: 0, top: 0, width, height }, (x, y) => {
    pixel = rows[y * row_size + 1 + 3 * x..]
    Color { red: pixel[0], green: pixel[1], blue: pixel[2] }
  })

  page
}

pub fn check(holds: Bool, complaint: Str) {
  if not holds { fail error.other("{complaint}") }
}
