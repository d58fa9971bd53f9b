// The error correction that a QR code carries.

// The remainder when the message is divided by the generator polynomial of this degree.
pub fn check_bytes(message: [u8], degree: Size) -> List<u8> {
  divisor = generator(degree)
  var remainder = List.filled(degree, u8(0))
  for byte in message {
    factor = byte ^ remainder.remove(0)
    remainder.push(0)
    for i, coefficient in divisor[1..] { remainder[i] ^= multiply(coefficient, factor) }
  }

  remainder
}

// (x + 1)(x + 2)(x + 4)…, with the highest power first.
fn generator(degree: Size) -> List<u8> {
  var product: List<u8> = [1], root: u8 = 1
  for _ in 0..degree {
    product.push(0)
    for i in reverse 1..product.size { product[i] ^= multiply(product[i - 1], root) }
    root = multiply(root, 2)
  }

  product
}

// Multiplies in the field of 256 elements whose polynomial is 0x11D.
fn multiply(a: u8, b: u8) -> u8 {
  var product: u8 = 0
  for bit in reverse 0..8 {
    product = if product >= 0x80 { (product <<% 1) ^ 0x1D } else { product <<% 1 }
    if ((b >> bit) & 1) == 1 { product ^= a }
  }

  product
}

test "gives the well-known check bytes for HELLO WORLD" {
  message: [u8] = [32, 91, 11, 120, 209, 114, 220, 77, 67, 64, 236, 17, 236, 17, 236, 17]
  expect check_bytes(message, 10) == [196, 35, 39, 119, 235, 215, 231, 226, 93, 23]
}
