import random { Rng }
import ./helpers { Museum, field, number, open_gallery, open_hall, silk_booked_for_spring }

fn Museum.verdict(edit self, plan: Str) -> Text { @ask("FITS {plan}").lines()[0] }

test "a plan ends at the first minute that would rob a later booking" {
  var museum = silk_booked_for_spring()
  expect museum.ask("FITS silk hall d50 d56") == """
    fits=no object=silk leave=d54 estimate=yes for=spring
    object=silk available=12000 lux-hours=7200 estimated=7200 estimated-minutes=8640
    """
  expect museum.ask("BOOK gala silk hall d50 d54+1")
    == "ERR unfit: fits=no object=silk leave=d54 estimate=yes for=spring"
  expect museum.verdict("silk hall {each("d50 d54", "d106 d110")}").starts_with("fits=yes")
}

test "the wait before a plan can rob a booking that comes before it too" {
  var museum = silk_booked_for_spring()
  museum.run(["MOVE silk hall now"])
  expect museum.verdict("silk hall d900 d901 d5")
    == "fits=no object=silk leave=d4 estimate=yes for=spring"
}

test "of the shows that a minute robs, the first to open is named" {
  var museum = silk_booked_for_spring()
  museum.run(["BOOK autumn silk hall d200 d201"])
  expect museum.verdict("silk hall d1 d9").ends_with(" leave=d4 estimate=yes for=autumn")
  museum.run(["ALLOW silk 7200 1"])
  expect museum.verdict("silk hall d1 d9").ends_with(" leave=d1 estimate=yes for=spring")
}

test "no show is named if the minute would overspend anyway" {
  var museum = silk_booked_for_spring()
  museum.run(["ALLOW silk 0 1"])
  expect museum.verdict("silk hall d1 d9") == "fits=no object=silk leave=d1 estimate=yes"
}

test "a booking that doesn't fit is robbed only by light that counts while it overspends" {
  var museum = open_hall("silk", ["ROOM vault 0", "BOOK far silk hall d400 d406"])
  museum.run(["ALLOW silk 6000 1"])
  expect museum.verdict("silk vault d1 d400").starts_with("fits=yes")

  // It uses the whole allowance by d405, so it can't spare any light in the 365¼ days before that.
  expect museum.verdict("silk hall d38 d41").ends_with(" leave=d39+1080 estimate=yes for=far")
}

test "a dark night robs nothing" {
  var museum = open_gallery(["OBJECT quilt 800 1", "BOOK gala quilt east d8 d9"])
  expect museum.verdict("quilt east d1 d5")
    == "fits=no object=quilt leave=d2+600 estimate=no for=gala"
}

test "an object on display leaves the light that its booking needs" {
  var museum = silk_booked_for_spring()
  museum.run(["MOVE silk hall now"])
  line = "object=silk leave=d4 estimate=yes for=spring"
  expect museum.ask(each("ROTATE silk", "DUE d4")) == line
  expect museum.ask("DUE d3+1439") == ""

  museum.run(["CANCEL spring"])
  expect museum.ask("ROTATE silk") == "object=silk leave=d10 estimate=yes"
  expect museum.ask("CANCEL spring").starts_with("ERR missing")
  expect museum.ask("BOOK spring silk hall d100 d106")
    == "ERR unfit: fits=no object=silk leave=d10 estimate=yes"
  museum.run(["BOOK spring silk hall d100 d106 d2"])
  expect museum.ask("ROTATE silk") == line
}

test "light that will have expired robs nothing, and an object leaves for its next opening" {
  var museum = open_hall("lace", ["MOVE lace hall now"])
  museum.run(["BOOK far lace hall d730 d740 d1"])
  expect museum.ask("ROTATE lace") == "object=lace leave=d10 estimate=yes"
  museum.run(["BOOK far lace hall d360 d370 d1"])
  expect museum.ask("ROTATE lace") == "object=lace leave=d4+1080 estimate=yes for=far"
  museum.run(["BOOK near lace hall d3 d4"])
  expect museum.ask(each("ROTATE lace", "DUE d3")) == "object=lace leave=d3 estimate=yes for=near"
  expect museum.ask("DUE d2+1439") == ""
}

test "an opening isn't named if the object would have to leave then anyway" {
  var museum = open_hall("lace", ["ROOM vault 0", "MOVE lace hall now"])
  museum.run(["BOOK night lace vault d10 d11"])
  expect museum.ask("ROTATE lace") == "object=lace leave=d10 estimate=yes"
}

test "a group names the show of the member that limits it" {
  var museum = open_hall("gown", ["OBJECT veil 6000 1", "GROUP bride gown veil"])
  museum.run(["BOOK wedding bride hall d100 d103", "MOVE bride hall now"])
  expect museum.ask("ROTATE gown")
    == "group=bride leave=d2 estimate=yes limited-by=veil for=wedding"
  museum.run(["CANCEL wedding veil"])
  expect museum.ask("ROTATE gown") == "group=bride leave=d5 estimate=yes limited-by=veil"
  museum.run(["UNGROUP bride"])
  expect museum.ask("ROTATE gown") == "object=gown leave=d7 estimate=yes for=wedding"
}

test "if a booking doesn't fit, its object can stay only in the dark" {
  var museum = open_hall("print", ["ROOM vault 0"])
  museum.run(["BOOK winter print hall d100 d106", "ALLOW print 6000 1", "MOVE print vault d-1"])
  expect museum.ask("BOOKINGS print").contains(" fits=no ")
  expect museum.ask("ROTATE print") == "object=print leave=d100 estimate=yes for=winter"
  museum.run(["MOVE print hall now"])
  expect museum.ask("ROTATE print") == "object=print leave=d0 estimate=yes for=winter"
}

test "a rotation ignores a booking that has opened elsewhere, and keeps the light of later ones" {
  var museum = silk_booked_for_spring()
  museum.run(["ROOM yard 100", "BOOK autumn silk hall d200 d202"])
  museum.go_to("d100")
  museum.run(["MOVE silk yard now"])
  expect museum.ask("ROTATE silk") == "object=silk leave=d104 estimate=yes for=autumn"
}

test "a booking that expects estimated light marks a rotation, unless the object is stored" {
  var museum =
    open_gallery(["ROOM vault 0", "OBJECT quilt 100 1", "BOOK far quilt vault d900 d901"])
  expect museum.ask("ROTATE quilt") == "object=quilt leave=none estimate=no"
  museum.run(["MOVE quilt east now"])
  expect museum.ask(each("ROTATE quilt", "DUE d2")) == "object=quilt leave=d1+720 estimate=yes"
}

// ## Open shows

// The quilt is on show until d6, and autumn has been moved to where it doesn't fit.
fn quilt_on_show() -> Museum {
  var museum = open_hall("quilt", ["ROOM annex 50", "CASE box hall"])
  museum.run(["BOOK spring quilt hall d0 d6", "BOOK autumn quilt hall d500 d508"])
  museum.run(["MOVE quilt hall d0"])
  expect museum.ask("ROTATE quilt") == "object=quilt leave=d10 estimate=yes"
  expect museum.ask("RESCHEDULE autumn d100").contains(" fits=no ")
  museum
}

fn Museum.correct_move(edit self, place: Str) {
  @run(["RETRACT MOVE quilt d0", "MOVE quilt {place} d0"])
}

test "an open show isn't cut short for a later one, whether or not the object is in a case" {
  var museum = quilt_on_show()
  museum.correct_move(each("hall", "box"))
  expect museum.ask(each("ROTATE quilt", "DUE d6"))
    == "object=quilt leave=d6 estimate=yes for=autumn"
  expect museum.ask("DUE d5") == ""
  expect museum.ask("BOOKINGS").lines().map(line => field(line, "fits")) == ["yes", "no"]
}

test "a show that's booked in a case is open in all of that room" {
  var museum = quilt_on_show()
  museum.run(["CASE drawer hall", "CANCEL autumn", "BOOK spring quilt drawer d0 d6"])
  museum.run(["BOOK autumn quilt hall d500 d508", "RESCHEDULE autumn d100"])
  museum.correct_move(each("hall", "box", "drawer"))
  expect museum.ask("ROTATE quilt") == "object=quilt leave=d6 estimate=yes for=autumn"
}

test "an open show doesn't keep an object in another room" {
  var museum = quilt_on_show()
  museum.correct_move("annex")
  expect museum.ask("ROTATE quilt") == "object=quilt leave=d2 estimate=yes for=autumn"
}

test "an object leaves an open show in the minute that would overspend" {
  var museum = quilt_on_show()
  museum.run(["ALLOW quilt 6000 1"])
  expect museum.ask("ROTATE quilt") == "object=quilt leave=d5 estimate=yes"
}

test "an object leaves an open show for the next, which is named unless that minute overspends" {
  var museum = open_hall("quilt", ["BOOK spring quilt hall d0 d4", "BOOK summer quilt hall d4 d8"])
  museum.run(["MOVE quilt hall d0"])
  expect museum.ask("ROTATE quilt") == "object=quilt leave=d4 estimate=yes for=summer"

  museum.run(["ALLOW quilt 6000 1"])
  expect museum.ask("ROTATE quilt") == "object=quilt leave=d4 estimate=yes for=summer"
  expect museum.ask("BOOKINGS").lines().map(line => field(line, "fits")) == ["yes", "no"]

  museum.run(["ALLOW quilt 4800 1"])
  expect museum.ask("ROTATE quilt") == "object=quilt leave=d4 estimate=yes"
}

// ## Promises
// These know nothing of how a minute robs. They watch what `BOOKINGS` and `STATUS` say.

const places = ["vault", "dim", "hall", "box"]

// The quilt has had some light in the last year, and is out of storage.
fn random_museum(edit rng: Rng) -> Museum {
  var museum = open_hall("", ["ROOM vault 0", "ROOM dim {rng.below(9)}", "CASE box hall"])
  museum.run(["OBJECT quilt {rng.below(300_000)} 1"])
  for day in -360..0 by 60 {
    museum.run(["MOVE quilt {places[rng.below(4)]} d{day}"])
    museum.run(["MOVE quilt storage d{day + 1 + rng.below(30)}"])
  }

  museum.run(["MOVE quilt {places[rng.below(4)]} now"])
  museum
}

fn random_request(edit rng: Rng) -> Text {
  opening = rng.below(600)
  closing = opening + 1 + rng.below(90)
  stored_from = if rng.below(4) == 0 { "" } else { "now" }
  "BOOK s{rng.below(6)} quilt {places[rng.below(4)]} d{opening} d{closing} {stored_from}"
}

fn Museum.fitting(edit self) -> List<Text> {
  @ask("BOOKINGS").lines().filter(line => line.contains(" fits=yes ")).map(line => "{line}")
}

test "accepting a booking never makes another stop fitting, and a refusal changes nothing" (
  seed: u64,
) {
  var rng = random.new(seed)
  var museum = random_museum(edit rng)
  for day in 0..60 by 3 {
    museum.go_to("d{day}")
    (listed, fitted, charges) =
      (museum.ask("BOOKINGS"), museum.fitting(), museum.ask("STATUS quilt"))
    request = random_request(edit rng)
    if museum.ask(request) == "" {
      own = "show={request.words().list()[1]} "
      fitting = museum.fitting()
      expect fitting.count(line => line.starts_with(own)) == 1
      expect fitted.all(line => line.starts_with(own) or fitting.has(line))
    } else {
      expect museum.ask("BOOKINGS") == listed
    }

    expect museum.ask("STATUS quilt") == charges
  }
}

// Stores the quilt when it's told to leave, and then takes it to each show that didn't open at d0.
fn expect_light_for_later_shows(edit museum: Museum) {
  promised = museum.fitting().filter(line => field(line, "from") != "d0")
  if promised.is_empty() { return }

  museum.go_to(field(museum.ask("ROTATE quilt"), "leave"))
  museum.run(["MOVE quilt storage now"])
  for line in museum.ask("BOOKINGS").lines() {
    if field(line, "from") == "d0" { continue }
    museum.go_to(field(line, "from"))
    _ = museum.send("RETRACT MOVE quilt now")  // It may have only just been stored.
    museum.run(["MOVE quilt {field(line, "place")} now"])

    opening = museum.clock.now
    museum.go_to(field(line, "until"))
    closing = museum.clock.now
    for time in opening..=closing by minutes.day {
      museum.clock.now = max(time, opening + 1)
      if promised.has(line) { expect number(museum.send("STATUS quilt"), "remaining") >= 0 }
    }

    museum.run(["MOVE quilt storage now"])
  }
}

test "an object that leaves when it's told to has the light for each booking that fitted" (
  seed: u64,
) {
  var rng = random.new(seed)
  var museum = random_museum(edit rng)
  for _ in 0..10 { _ = museum.ask(random_request(edit rng)) }
  museum.go_to("d0+1")
  expect_light_for_later_shows(edit museum)
}

// The shows are booked with light to spare. The allowance is then cut to about what the open one
// needs, so any of them may have stopped fitting.
test "an object stays for an open show that fits, and keeps the light of later ones" (seed: u64) {
  var rng = random.new(seed)
  var museum = random_museum(edit rng)
  (place, venue) =
    [("dim", "dim"), ("hall", "hall"), ("hall", "box"), ("box", "hall")][rng.below(4)]
  closing = 1 + rng.below(90)
  museum.correct_move(place)
  museum.run(["ALLOW quilt 1000000 1", "BOOK open quilt {venue} d0 d{closing}"])
  needed =
    number(museum.ask("STATUS quilt"), "lux-hours") + number(museum.ask("BOOKINGS"), "lux-hours")
  for _ in 0..6 { _ = museum.ask(random_request(edit rng)) }
  museum.run(["ALLOW quilt {needed * (75 + rng.below(100)) / 100} 1"])
  museum.go_to("d0+1")

  leave = field(museum.ask("ROTATE quilt"), "leave")
  if museum.fitting().any(line => field(line, "show") == "open") and leave != "none" {
    expect leave.trim_prefix("d").cut('+').0.to_int() is some(day) and day >= closing
  }

  expect_light_for_later_shows(edit museum)
}
