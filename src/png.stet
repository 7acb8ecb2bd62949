// Writes a picture as a PNG file.
import crc
import gzip

// `rgb` has three bytes for each pixel, row by row from the top.
pub fn encode(width: Size, height: Size, rgb: [u8]) -> List<u8> {
  require width > 0, height > 0, rgb.size == 3 * width * height

  var header = List<u8>()
  header.put_be32(u32(width))
  header.put_be32(u32(height))
  header.extend([8, 2, 0, 0, 0])  // 8 bits for each of red, green and blue, and no interlacing.

  var rows = List<u8>()
  for row in rgb.chunks(3 * width) {
    rows.push(0)  // The row isn't filtered.
    rows.extend(row)
  }

  var file: List<u8> = [0x89, 'P', 'N', 'G', '\r', '\n', 0x1a, '\n']
  add_chunk(edit file, "IHDR", header)
  add_chunk(edit file, "IDAT", zlib(rows))
  add_chunk(edit file, "IEND", [])
  file
}

fn add_chunk(edit file: List<u8>, kind: Str, contents: [u8]) {
  file.put_be32(u32(contents.size))
  file.extend(kind)
  file.extend(contents)
  file.put_be32(crc.crc32(crc.crc32(0, kind), contents))
}

// zlib and gzip wrap the same compressed data, in different headers and checksums.
fn zlib(raw: [u8]) -> List<u8> {
  gzipped = gzip.compress(raw)
  if gzipped[3] != 0 { panic("a gzip header is assumed to have no optional fields") }

  var out: List<u8> = [0x78, 0x9c]
  out.extend(gzipped[10..gzipped.size - 8])
  out.put_be32(adler32(raw))
  out
}

fn adler32(raw: [u8]) -> u32 {
  var low = 1, high = 0
  for byte in raw {
    low = (low + byte) % 65_521
    high = (high + low) % 65_521
  }

  u32(high * 65_536 + low)
}

expect adler32("Wikipedia") == 0x11e6_0398

test "a file has its size in its header, and ends with the standard last chunk" {
  file = encode(2, 1, [255, 0, 0, 0, 0, 255])
  expect file[12..16] == "IHDR".bytes and file.be32(16) == 2 and file.be32(20) == 1
  expect file.last_items(8) == ['I', 'E', 'N', 'D', 0xae, 0x42, 0x60, 0x82]
}
