// Looks for odd readings in a greenhouse's log. The germination room is held steady, while the
// open beds follow the weather. So a reading that's a little off in the room is stranger than any
// in the beds, though it's within the range of the whole log.

import lof { Detector }

data Reading { label: Text, celsius: F64, humidity: F64 }

// This counts 5% of humidity as much as one degree.
fn apart(a: Reading, b: Reading) -> F64 {
  (a.celsius - b.celsius).hypot((a.humidity - b.humidity) / 5.0)
}

const log: List<Reading> = [
  Reading { label: "room 06:00", celsius: 22.0, humidity: 70.0 },
  Reading { label: "room 08:00", celsius: 22.0, humidity: 70.0 },
  Reading { label: "room 10:00", celsius: 22.1, humidity: 71.0 },
  Reading { label: "room 12:00", celsius: 22.3, humidity: 70.0 },
  Reading { label: "room 14:00", celsius: 22.2, humidity: 69.5 },
  Reading { label: "beds 06:00", celsius: 9.0, humidity: 90.0 },
  Reading { label: "beds 08:00", celsius: 11.0, humidity: 80.0 },
  Reading { label: "beds 10:00", celsius: 13.0, humidity: 90.0 },
  Reading { label: "beds 12:00", celsius: 14.0, humidity: 75.0 },
  Reading { label: "beds 14:00", celsius: 10.0, humidity: 70.0 },
]

fn report(heading: Str, readings: Detector<Reading>) {
  Console.print(heading)
  outliers = readings.outliers(3, min_score: 1.5)
  if outliers.is_empty() { Console.print("  Nothing is odd.") }
  for outlier in outliers {
    Console.print("  {label_of(outlier.id, readings)} scores {outlier.score.to_fixed(1)}")
    for neighbor in outlier.neighbors {
      others = if neighbor.count > 1 { " (and {neighbor.count - 1} like it)" } else { "" }
      ratio = neighbor.density_ratio.to_fixed(1)
      Console.print("    {label_of(neighbor.id, readings)}{others} is {ratio} times as crowded")
    }
  }
}

fn label_of(id: lof.Id, readings: Detector<Reading>) -> Str {
  readings.get(id)?.label else panic("a report only has items that are in the detector")
}

fn main() {
  var readings = Detector<Reading>.new(3)
  for reading in log { _ = readings.insert(reading, apart) }
  report("An ordinary day:", readings)

  draft = readings.insert(Reading { label: "room 16:00", celsius: 20.5, humidity: 68.0 }, apart)
  report("Someone leaves the room's door open:", readings)
  Console.print("  That rescored {readings.rescored().size} of {readings.size()} readings.")

  _ = readings.remove(draft, apart)
  report("That reading is withdrawn:", readings)
}
