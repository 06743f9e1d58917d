// The color wheel. A hue is both a color and a place on the ring, in degrees clockwise from
// the top.

pub const degrees = 360

pub type Hue = Int where 0 <= it < degrees

// How far it is from one hue to another, going clockwise.
pub fn clockwise(from: Hue, to: Hue) -> Hue {
  claim (from + result) % 360 == to

  if from <= to { to - from } else { to - from + degrees }
}

// The hue that lies this many degrees further clockwise.
pub fn turned(hue: Hue, amount: Hue) -> Hue {
  claim clockwise(hue, result) == amount

  if hue + amount < degrees { hue + amount } else { hue + amount - degrees }
}

// How far apart two hues are, by the shorter way around.
pub fn apart(a: Hue, b: Hue) -> Hue {
  claim result == min((a - b).abs(), 360 - (a - b).abs())

  min(clockwise(a, b), clockwise(b, a))
}

// This many hues, spread evenly around the wheel however few they are. Steps of 137 degrees do
// that, and meet every hue before they repeat one.
pub fn spread(count: Size) -> List<Hue> { List.filled_by(count, k => k * 137 % degrees) }

// An arc leaves out the hue that it starts after, and includes its end. If those are the same, it's
// the whole wheel.
pub data Arc { after: Hue, end: Hue }

pub fn Arc.size(self) -> Int { degrees - clockwise(@end, @after) }

pub fn Arc.has(self, hue: Hue) -> Bool {
  claim result == if @after < @end { @after < hue <= @end } else { @after < hue or hue <= @end }

  clockwise(hue, @end) < @size()
}

// How many degrees a hue is from the nearest one in the arc.
pub fn Arc.gap_to(self, hue: Hue) -> Hue {
  if @has(hue) { 0 } else { min(clockwise(@end, hue), clockwise(hue, turned(@after, 1))) }
}

expect clockwise(350, 10) == 20 and clockwise(10, 350) == 340 and clockwise(7, 7) == 0
expect turned(350, 45) == 35
expect apart(350, 10) == 20 and apart(10, 350) == 20
expect spread(4) == [0, 137, 274, 51] and Set.of(spread(360)).size == 360
expect Arc { after: 350, end: 10 }.size() == 20 and Arc { after: 9, end: 9 }.size() == 360

expect [348, 350, 351, 10, 11].map(hue => Arc { after: 350, end: 10 }.gap_to(Hue(hue)))
  == [3, 1, 0, 0, 1]
