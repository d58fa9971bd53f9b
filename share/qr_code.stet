// Just enough of ISO 18004 for a short link: versions 1 to 5, byte mode, correction level L and
// mask 0. Those versions keep their bytes in one block, so nothing is interleaved.
import ./reed_solomon

table Version | side: Size | data_bytes: Size | check_bytes: Size {
  one         | 21         | 19               | 7
  two         | 25         | 34               | 10
  three       | 29         | 55               | 15
  four        | 33         | 80               | 20
  five        | 37         | 108              | 26
}

// Level L and mask 0, with their own error correction.
const format_bits = 0b111011111000100

// A cell is true if it's dark, and none until it has been drawn.
pub type QrCode { pub readonly side: Size, cells: List<Bool?> }

// Returns none if the text is over 106 bytes.
pub fn encode(text: Str) -> QrCode? {
  version = try Version.all.first_where(it => text.size + 2 <= it.data_bytes)
  message = message_for(text, version.data_bytes)
  var code = QrCode { side: version.side, cells: List.filled(version.side * version.side, none) }
  code.draw_landmarks()
  code.draw_format()
  code.draw_bytes(message + reed_solomon.check_bytes(message, version.check_bytes))
  code
}

pub fn QrCode.is_dark(self, x: Int, y: Int) -> Bool { @cells[y * @side + x] == true }

// An SVG path, with a unit square for each dark cell.
pub fn QrCode.outline(self) -> Text {
  var path = ""
  for y in 0..@side {
    for x in 0..@side {
      if @is_dark(x, y) { path.add("M{x} {y}h1v1h-1z") }
    }
  }

  path
}

// The mode takes four bits, so the length and the text that follow it straddle the bytes.
fn message_for(text: Str, capacity: Size) -> List<u8> {
  var message = List<u8>(), previous: u8 = 0b0100
  for byte in concat([[u8(text.size)], text, [0]]) {
    message.push((previous <<% 4) | (byte >> 4))
    previous = byte
  }

  for i in 0..capacity - message.size {
    message.push(if i % 2 == 0 { 0xEC } else { 0x11 })
  }

  message
}

// A corner's light border runs off the edge, and that part isn't drawn.
fn QrCode.draw(edit self, x: Int, y: Int, is_dark: Bool) {
  if 0 <= x < @side and 0 <= y < @side { @cells[y * @side + x] = is_dark }
}

fn QrCode.draw_landmarks(edit self) {
  for i in 0..@side {
    @draw(6, i, i % 2 == 0)
    @draw(i, 6, i % 2 == 0)
  }

  far = @side - 4
  for (x, y) in [(3, 3), (far, 3), (3, far)] { @draw_rings(x, y, [true, true, false, true, false]) }
  if @side > Version.one.side { @draw_rings(far - 3, far - 3, [true, false, true]) }
}

// Draws squares inside one another. `rings` says which are dark, from the middle out.
fn QrCode.draw_rings(edit self, x: Int, y: Int, rings: [Bool]) {
  radius = rings.size - 1
  for dy in -radius..=radius {
    for dx in -radius..=radius { @draw(x + dx, y + dy, rings[max(dx.abs(), dy.abs())]) }
  }
}

// The format is written twice, down column 8 and back along row 8.
fn QrCode.draw_format(edit self) {
  last = @side - 1
  for i in 0..15 {
    is_dark = ((format_bits >> i) & 1) == 1
    @draw(8, if i < 6 { i } else if i < 8 { i + 1 } else { last - 14 + i }, is_dark)
    @draw(if i < 8 { last - i } else if i == 8 { 7 } else { 14 - i }, 8, is_dark)
  }

  @draw(8, last - 7, true)
}

fn QrCode.draw_bytes(edit self, bytes: [u8]) {
  for i, (x, y) in @free_cells() {
    is_one = i / 8 < bytes.size and ((bytes[i / 8] >> (7 - i % 8)) & 1) == 1
    is_masked = (x + y) % 2 == 0
    @draw(x, y, is_one != is_masked)
  }
}

// Bits snake up and down from the right, two columns at a time, and step over column 6.
fn QrCode.free_cells(self) -> List<(Int, Int)> {
  var free = List<(Int, Int)>()
  for pair in 0..@side / 2 {
    column = @side - 1 - 2 * pair
    right = if column <= 6 { column - 1 } else { column }
    for step in 0..@side {
      y = if pair % 2 == 0 { @side - 1 - step } else { step }
      for x in [right, right - 1] {
        if @cells[y * @side + x] is none { free.push((x, y)) }
      }
    }
  }

  free
}
