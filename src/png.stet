// Writes a picture as a PNG file.
import crc
import gzip

// `rows` run from the top. Each starts with a 0, which says that it isn't filtered, and then has
// three bytes for each pixel.
pub fn encode(width: Size, height: Size, rows: [u8]) -> List<u8> {
  require width > 0, height > 0, rows.size == row_size(width) * height

  var header = List<u8>()
  header.put_be32(u32(width))
  header.put_be32(u32(height))
  header.extend([8, 2, 0, 0, 0])  // 8 bits for each of red, green and blue, and no interlacing.

  var file: List<u8> = [0x89, 'P', 'N', 'G', '\r', '\n', 0x1a, '\n']
  add_chunk(edit file, "IHDR", header)
  add_chunk(edit file, "IDAT", gzip.compress(rows, format: :zlib))
  add_chunk(edit file, "IEND", [])
  file
}

pub fn row_size(width: Size) -> Size { 1 + 3 * width }

fn add_chunk(edit file: List<u8>, kind: Str, contents: [u8]) {
  file.put_be32(u32(contents.size))
  file.extend(kind)
  file.extend(contents)
  file.put_be32(crc.crc32(crc.crc32(0, kind), contents))
}

test "a file has its size in its header, then its pixels, and then the standard last chunk" {
  rows: List<u8> = [0, 255, 0, 0, 0, 0, 255]
  file = encode(2, 1, rows)
  expect gzip.decompress(file[41..file.size - 16], format: :zlib) == rows
  expect file[12..16] == "IHDR".bytes and file.be32(16) == 2 and file.be32(20) == 1
  expect file.last_items(8) == ['I', 'E', 'N', 'D', 0xae, 0x42, 0x60, 0x82]
}
