// Writes segments as JSON inside a record of its own, and reads them back.

import crossings { Segment }
import json { Json }

data Layer is Json { name: Text, segments: List<Segment> }

fn main() {
  layer = Layer { name: "a", segments: [Segment(0, 0, 3, 1)] }
  text = json.encode(layer)
  Console.print(text)
  Console.print("{json.decode<Layer>(text) == layer}")
}
