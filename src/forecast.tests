import random
import ./helpers { Museum, field, number, open_gallery }

test "an object leaves in the minute that its allowance runs out" {
  var museum = open_gallery(["OBJECT quilt 3225 5", "MOVE quilt east 2027-01-25"])

  // Last week took 2,400 lux-hours, and Tuesday and Wednesday take 800.
  expect museum.send("ROTATE quilt") == "object=quilt leave=2027-02-04T10:30-05:00 estimate=no"
}

test "a cover isn't expected to stay on" {
  var museum = open_gallery([
    "OBJECT quilt 100 5",
    "CASE drawer east",
    "COVER drawer 2027-01-01",
    "MOVE quilt drawer 2027-01-25",
  ])
  expect museum.send("ROTATE quilt") == "object=quilt leave=2027-02-02T12:00-05:00 estimate=no"
}

test "an object that has had too much leaves now, unless it's in storage" {
  var museum = open_gallery(["OBJECT quilt 2399 5", "MOVE quilt east 2027-01-25"])
  expect museum.send(each("ROTATE quilt", "DUE now"))
    == "object=quilt leave=2027-02-01T00:00-05:00 estimate=no"

  museum.run(["MOVE quilt storage now"])
  expect museum.send("ROTATE quilt") == "object=quilt leave=none estimate=no"
  expect museum.send("DUE now") == ""
}

test "an object can stay if its light expires as fast as it's added" {
  // A year at 10 lux is 87,660 lux-hours.
  var museum = Museum(["ROOM dim 10", "OBJECT quilt 87660 1", "MOVE quilt dim now"])
  expect museum.send("ROTATE quilt") == "object=quilt leave=none estimate=yes"
  museum.run(["ALLOW quilt 87659 1"])
  expect museum.send("ROTATE quilt") == "object=quilt leave=2028-02-01T05:54-05:00 estimate=yes"
}

test "light that expires while an object is on display lets it stay longer" {
  var museum = Museum([
    "ROOM dim 10",
    "OBJECT quilt 24000 1",
    "MOVE quilt dim 2026-02-05",
    "MOVE quilt storage 2026-02-15",
    "MOVE quilt dim now",
  ])

  // It has the whole 100 days, and not 90. The clocks go forward in that time.
  expect museum.send("ROTATE quilt") == "object=quilt leave=2027-05-12T01:00-04:00 estimate=yes"
}

test "a past outage marks the forecast as an estimate" {
  var museum = open_gallery([
    "OBJECT quilt 300 5",
    "MOVE quilt east 2026-06-01T10:00",
    "MOVE quilt storage 2026-06-01T11:00",
    "MOVE quilt east now",
  ])
  expect museum.send("ROTATE quilt") == "object=quilt leave=2027-02-02T12:00-05:00 estimate=yes"
}

test "an outage marks the forecast even if it's charged nothing" {
  var museum = Museum(["ROOM vault 0", "OBJECT quilt 100 5", "MOVE quilt vault now"])
  expect museum.send("ROTATE quilt") == "object=quilt leave=none estimate=yes"
}

test "an hour that wasn't measured marks the forecast only if the object would reach it" {
  var museum = Museum(["ROOM east 60", "SENSOR e1 east 2027-01-25", "OBJECT quilt 59 5"])
  museum.shine("e1", "2027-01-25T00:00", "2027-01-25T01:00", 60)
  museum.run(["MOVE quilt east now"])
  expect museum.send("ROTATE quilt") == "object=quilt leave=2027-02-01T00:59-05:00 estimate=no"
  museum.run(["ALLOW quilt 60 5"])
  expect museum.send("ROTATE quilt") == "object=quilt leave=2027-02-01T01:00-05:00 estimate=yes"
}

test "an exhibition is judged by the light that one sensor measured while another was silent" {
  var museum = Museum(["ROOM east 200", "SENSOR e1 east 2027-01-04", "SENSOR e2 east 2027-01-04"])
  museum.run(["OBJECT quilt 50000 5"])
  for sensor in ["e1", "e2"] { museum.shine(sensor, "2027-01-04", "2027-01-11", 20) }
  museum.shine("e2", "2027-01-11", "now", 500)

  // The four weeks averaged 380 lux, and the allowance is 131 hours and 34 minutes of that.
  expect museum.send("FITS quilt east 2027-02-01 2027-03-01") == """
    fits=no object=quilt leave=2027-02-06T11:34-05:00 estimate=yes
    object=quilt available=50000 lux-hours=255360 estimated=255360 estimated-minutes=40320
    """
}

// This knows nothing of how outages are treated. In each week, each sensor is heard for all of one
// hour, some of it or none of it.
test "whichever sensors were silent, a forecast has at least the light that was seen" (seed: u64) {
  var rng = random.new(seed)
  var museum = Museum(["ROOM east {rng.below(300)}", "OBJECT quilt 0 1"])
  sensors: List<Name> = List.filled_by(1 + rng.below(3), i => "e{i}")
  first_week = rng.below(4)
  mondays = ["2027-01-04", "2027-01-11", "2027-01-18", "2027-01-25"]
  for sensor in sensors { museum.run(["SENSOR {sensor} east {mondays[first_week]}"]) }

  var brightest = Map<Text, Int>()
  for monday in mondays[first_week..] {
    for sensor in sensors {
      (silence, usual_lux) = (rng.below(3), rng.below(500))
      for minute in 0..60 by 5 {
        if rng.below(2) < silence { continue }
        (time, lux) = ("{monday}T10:{minute.zero_pad(2)}", usual_lux + rng.below(50))
        museum.hear(sensor, time, lux)
        brightest[time] = max(brightest.get(time) else 0, lux)
      }
    }
  }

  // If its allowance is less than the average that was seen, the quilt can't stay for that hour.
  seen = brightest.values().sum()
  if seen == 0 { return }
  museum.run(["ALLOW quilt {(seen - 1) / brightest.size} 1"])
  expect museum.send("FITS quilt east 2027-02-01T10:00 2027-02-01T11:00").starts_with("fits=no")
}

// Each sensor has a habit, which is what it sends from 10:00 to 11:00 on Mondays. They all keep it
// up for another week, or else they've all been retired.
test "if an outage goes on, its forecast has at least the light that's then charged" (seed: u64) {
  var rng = random.new(seed)
  var museum = Museum(["ROOM east {1 + rng.below(300)}", "OBJECT quilt 0 1"])
  weeks = ["2027-01-04", "2027-01-11", "2027-01-18", "2027-01-25"]
  mondays = weeks[rng.below(4)..]
  retired = if rng.below(3) == 0 { "d{-rng.below(6)}" } else { "" }

  var habits = List<(Name, Text, Int)>()
  for i in 0..1 + rng.below(3) {
    museum.run(["SENSOR e{i} east {mondays[0]} {retired}"])
    (silence, usual_lux) = (rng.below(12), rng.below(400))
    for minute in 0..60 by 5 {
      if rng.below(12) < silence { continue }
      habits.push(("e{i}", "10:{minute.zero_pad(2)}", usual_lux + rng.below(50)))
    }
  }

  for (sensor, time, lux) in habits {
    for monday in mondays { museum.hear(sensor, "{monday}T{time}", lux) }
  }

  var later = copy museum
  later.go_to("d1")
  if retired.is_empty() {
    for (sensor, time, lux) in habits { later.hear(sensor, "2027-02-01T{time}", lux) }
  }

  hour = "2027-02-01T10:00 2027-02-01T11:00"
  charges = later.send("LIGHT east {hour}")
  if number(charges, "estimated-minutes") < 30 { return }

  museum.run(["ALLOW quilt {number(charges, "lux-hours") - 1} 1"])
  verdict = museum.send("FITS quilt east {hour}")
  expect verdict.starts_with("fits=no") and verdict.contains(" estimate=yes")
}

test "an object that leaves when it's told to has had no more than its allowance" {
  var museum =
    open_gallery(["OBJECT quilt {each(2400, 2401, 2800, 3999)} 5", "MOVE quilt east 2027-01-25"])
  leave_at = museum.minute(field(museum.send("ROTATE quilt"), "leave"))

  // The coming week turns out like the last four.
  museum.shine("e1", "2027-02-01", "2027-02-08", 0)
  for day in 2..=7 {
    museum.shine("e1", "2027-02-0{day}T10:00", "2027-02-0{day}T18:00", 50)
  }

  museum.clock.now = leave_at
  expect museum.send("STATUS quilt").contains(" remaining=0 ")
  museum.clock.now = leave_at + 1
  expect museum.send("STATUS quilt").contains(" remaining=-1 ")
}
