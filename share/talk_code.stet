// A talk's code is read off a screen from the back of a room, so it leaves out the characters that
// look alike: 0 and O, and 1, I and L.
pub const alphabet = "23456789ABCDEFGHJKMNPQRSTUVWXYZ"
pub const length = 6

pub fn normalized(typed: Str) -> Text {
  typed.upper_ascii().bytes.filter(byte => byte is '0'..='9' | 'A'..='Z').utf8_lossy()
}

expect normalized(" k7m-2Qx ") == "K7M2QX"
