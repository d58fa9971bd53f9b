fn picture(text: Str) -> List<Text> {
  code = encode(text) else panic("it's short enough")
  List.filled_by(
    code.side,
    y => List.filled_by(code.side, x => Text(if code.is_dark(x, y) { "#" } else { "." })).join(""),
  )
}

expect message_for("Hi", 7) == [0x40, 0x24, 0x86, 0x90, 0xEC, 0x11, 0xEC]

test "the smallest version that fits is used" {
  sides = [17, 18, 53, 54, 106, 107].map(size => encode("a".repeat(size))?.side else 0)
  expect sides == [21, 25, 29, 33, 37, 0]
}

// This picture was read back by a separately written decoder, which also checked its correction.
test "draws a link" {
  expect picture("https://a.example/t/K7M2QX") == [
    "#######...#..####.#######",
    "#.....#..#....###.#.....#",
    "#.###.#.#..#......#.###.#",
    "#.###.#..#..#.##..#.###.#",
    "#.###.#..#..#..#..#.###.#",
    "#.....#...######..#.....#",
    "#######.#.#.#.#.#.#######",
    "........#..#.#.##........",
    "###.#####...#######...#..",
    ".#.....#.#.##...####....#",
    "#####.#.#.####..##.##.###",
    "...###.####.####.###...#.",
    "#.##..#...###....##..#.##",
    ".##.#.....##....###..#..#",
    "#.#...#.##..###..###..###",
    ".#..#....###.####...#..#.",
    "#.###.###..#.#########...",
    "........##.######...##.##",
    "#######.###..#.##.#.##.##",
    "#.....#.#.##.##.#...##.##",
    "#.###.#.##......######...",
    "#.###.#..####......####..",
    "#.###.#.#.#.#...##..#...#",
    "#.....#.##...######.##.#.",
    "#######.#....####.##...##",
  ]
}
