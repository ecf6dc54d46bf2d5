// Shows `meet`, `cut` and `round` on a small street map. README.md has an example of `snap`.

import crossings { Segment }

data Street { name: Text, segment: Segment }

const streets: List<Street> = [
  Street { name: "Ash", segment: Segment(0, 0, 10, 10) },
  Street { name: "Birch", segment: Segment(0, 10, 5, 0) },
  Street { name: "Cedar", segment: Segment(0, 5, 10, 0) },
  Street { name: "Dock", segment: Segment(8, 8, 12, 12) },
  Street { name: "Elm", segment: Segment(8, 1, 8, -4) },
]

fn print_meetings() {
  for index, first in streets {
    for second in streets[index + 1..] {
      how = match crossings.meet(first.segment, second.segment) {
        :miss => continue
        :touch(point) => "touch at {point}"
        :cross(point) => "cross at {point}"
        :overlap(stretch) => "overlap from {stretch}"
      }

      Console.print("{first.name} and {second.name} {how}")
    }
  }
}

fn print_cuts() {
  cuts = crossings.cut(streets.map(street => street.segment))
  for index, street in streets {
    stops = cuts.path(index).map(point => "{cuts.points[point]}")
    Console.print("{street.name} goes {stops.join(" - ")}")
  }

  for index, point in cuts.points {
    names = cuts.segments_at(index).map(segment => streets[segment].name)
    if names.size > 1 { Console.print("{point} joins {names.join(", ")}") }
  }
}

// Rounding moves a point, and may move it off its own street. That's why it's left until last.
fn print_rounding() {
  birch = streets[1].segment
  if crossings.meet(streets[0].segment, birch) is :cross(junction) {
    Console.print("Against Birch, {junction} is {junction.side_of(birch)}")
    Console.print("Rounded to {junction.round()}, it's {junction.round().side_of(birch)}")
  }
}

fn main() {
  print_meetings()
  Console.print("")
  print_cuts()
  Console.print("")
  print_rounding()
}
