import ./helpers { Museum, field, open_gallery, open_hall, silk_booked_for_spring }

test "a booking neither moves nor charges its object" {
  var museum = silk_booked_for_spring()
  museum.go_to(each("d0", "d103", "d107"))
  expect museum.send("STATUS silk")
    == "object=silk place=storage allowance=12000 years=1 remaining=12000"
      + " lux-hours=0 estimated=0 estimated-minutes=0"
}

test "a show that doesn't fit is refused with the verdict of FITS" {
  var museum = open_hall("silk", ["MOVE silk hall now"])
  expect museum.ask("BOOK spring silk hall d100 d106")
    == "ERR unfit: fits=no object=silk leave=d10 estimate=yes"
  expect museum.ask("BOOK spring silk hall d100 d106 d2") == ""
}

test "a plan can't overlap a member's booking" {
  var museum = silk_booked_for_spring()
  museum.run(["OBJECT lace 12000 1", "GROUP pair lace silk"])
  request = "{each("FITS", "BOOK autumn")} {each("silk", "pair")} hall"
  expect museum.ask("{request} {each("d105 d107", "d99 d100+1", "d1 d200")}")
    == "ERR conflict: silk is booked for spring at that time"
  expect not museum.ask("{request} {each("d106 d110", "d96 d100")}").starts_with("ERR")
}

test "booking a show again replaces the booking, and is judged without it" {
  var museum = silk_booked_for_spring()
  expect museum.ask("BOOK spring silk hall d103 d113") == ""
  expect museum.ask("FITS silk storage d100 d103").starts_with("fits=yes")
  expect museum.ask("FITS silk storage d112 d113").starts_with("ERR conflict")
}

test "an exact repeat is accepted, even if it no longer fits and its times have passed" {
  var museum = open_hall("silk", ["BOOK spring silk hall d100 d106 d2"])
  museum.run(["ALLOW silk 0 1"])
  museum.go_to(each("d0", "d3", "d105"))
  expect museum.ask("BOOK spring silk hall d100 d106 {each("", "d2", "now")}") == ""
}

test "a booking gets the errors of FITS, and can't be for storage" {
  var museum = silk_booked_for_spring()
  expect museum.ask("BOOK gala lace hall d1 d2")
    == "ERR missing: there's no object or group called lace"
  expect museum.ask("BOOK gala silk north d1 d2") == "ERR missing: there's no place called north"
  expect museum.ask("BOOK gala silk hall d1").starts_with("ERR usage")
  terms = each(
    "storage d1 d2",
    "hall d-1 d2",
    "hall d1 d1",
    "hall d2 d1",
    "hall d1 d3 d2",
    "hall d1 d3 d-1",
    "hall d3650 d3653",
  )
  expect museum.ask("BOOK {each("gala", "spring")} silk {terms}").starts_with("ERR invalid")
}

test "a show may have the name of an object or a place" {
  var museum = silk_booked_for_spring()
  expect museum.ask("BOOK {each("silk", "hall", "storage")} silk hall d1 d2") == ""
}

test "a group keeps an opening that has passed only if every member has it" {
  var museum = silk_booked_for_spring()
  museum.run(["OBJECT lace 12000 1", "GROUP pair silk lace"])
  museum.go_to("d101")
  expect museum.ask("BOOK spring pair hall d100 d106").starts_with("ERR invalid")
  expect museum.ask("BOOK spring silk hall d100 d111 {each("", "now")}") == ""
}

test "an object has at most 20 bookings, not counting those that have closed" {
  var museum = open_hall("", ["OBJECT silk 99000 1"])
  for i in 0..20 { museum.run(["BOOK s{i} silk hall d{i} d{i + 1}"]) }
  expect museum.ask("BOOK extra silk hall d30 d31")
    == "ERR full: there's no room for more bookings of silk"
  expect museum.ask("BOOK s19 silk hall d19 d22") == ""
  museum.go_to("d1")
  expect museum.ask("BOOK extra silk hall d30 d31") == ""
}

test "two shows that would each fit can't both be booked" {
  var museum = silk_booked_for_spring()
  expect museum.ask("FITS silk hall d200 d206") == """
    fits=no object=silk leave=d204 estimate=yes
    object=silk available=4800 lux-hours=7200 estimated=7200 estimated-minutes=8640
    """
  expect museum.ask("BOOK autumn silk hall d200 d206")
    == "ERR unfit: fits=no object=silk leave=d204 estimate=yes"
}

test "an object stays where it is until its first opening, and is stored between shows" {
  var museum = open_hall("silk", ["MOVE silk hall now", "BOOK gala silk hall d2 d3"])
  expect museum.ask("FITS silk hall d50 d51 {each("", "d2", "d40")}").contains(" available=8400 ")
  expect museum.ask("FITS silk hall d50 d51 d1").contains(" available=9600 ")
}

test "an object is taken to be at a show that has opened, whatever moves are reported" {
  var museum = silk_booked_for_spring()
  museum.go_to("d104")
  museum.run(["ROOM yard 9000", "MOVE silk {each("storage", "yard")} now"])
  expect museum.ask("FITS silk hall d200 d208") == """
    fits=yes object=silk leave=none estimate=yes
    object=silk available=9600 lux-hours=9600 estimated=9600 estimated-minutes=11520
    """
}

test "an earlier booking's minutes are judged too" {
  var museum = silk_booked_for_spring()
  museum.run(["ALLOW silk 6000 1"])
  expect museum.ask("FITS silk hall d900 d901").lines()[0]
    == "fits=no object=silk leave=d105 estimate=yes"
}

test "a booking that expects estimated light marks a plan, unless it's being replaced" {
  var museum =
    open_gallery(["ROOM vault 0", "OBJECT quilt 100 1", "BOOK far quilt vault d900 d901"])
  verdict = "fits=no object=quilt leave=d1+720"
  expect museum.ask("BOOK near quilt east d1 d2") == "ERR unfit: {verdict} estimate=yes"
  expect museum.ask("BOOK far quilt east d1 d2") == "ERR unfit: {verdict} estimate=no"
}

test "bookings are listed by opening, then show, then object" {
  var museum = silk_booked_for_spring()
  museum.run(["OBJECT veil 9000 1", "OBJECT fan 9000 1", "GROUP pair veil fan", "CASE box hall"])
  museum.run(["BOOK gala pair box d100 d101", "BOOK winter veil hall d9 d10"])
  one_day = "fits=yes lux-hours=1200 estimated=1200 estimated-minutes=1440"
  lines = [
    "show=winter object=veil place=hall from=d9 until=d10 {one_day}",
    "show=gala object=fan place=box from=d100 until=d101 {one_day}",
    "show=gala object=veil place=box from=d100 until=d101 {one_day}",
    "show=spring object=silk place=hall from=d100 until=d106 fits=yes"
      + " lux-hours=7200 estimated=7200 estimated-minutes=8640",
  ]
  expect museum.ask("BOOKINGS") == lines.join("\n")
  expect museum.ask("BOOKINGS pair") == lines[..3].join("\n")
  expect museum.ask("BOOKINGS fan") == lines[1]
  expect museum.ask("BOOKINGS gala") == "ERR missing: there's no object or group called gala"
}

test "a late report is accepted, and its booking stops fitting until it's shortened" {
  var museum = open_hall("fan", ["BOOK summer fan hall d100 d106"])
  museum.run(["MOVE fan hall d-20", "MOVE fan storage d-15"])
  expect museum.ask("BOOK summer fan hall d100 d106") == ""
  expect museum.ask("BOOK summer fan hall d100 d107")
    == "ERR unfit: fits=no object=fan leave=d105 estimate=yes"
  expect museum.ask("BOOKINGS fan").contains(" from=d100 until=d106 fits=no ")

  expect museum.ask("BOOK summer fan hall d100 d105") == ""
  expect museum.ask("BOOKINGS fan")
    == "show=summer object=fan place=hall from=d100 until=d105 fits=yes"
      + " lux-hours=6000 estimated=6000 estimated-minutes=7200"
}

test "a booking that has opened is judged from now, and ceases at its closing" {
  var museum = open_hall("map", ["BOOK atlas map hall d0 d6"])
  museum.go_to("d2")
  expect museum.ask("BOOKINGS map").contains(" from=d0 until=d6 fits=yes lux-hours=4800 ")
  expect museum.ask("STATUS map")
    .contains(" place=storage allowance=12000 years=1 remaining=12000 ")
  expect museum.ask("BOOK atlas map hall d0 d8") == ""
  expect museum.ask("BOOKINGS map").contains(" from=d0 until=d8 fits=yes lux-hours=7200 ")
  expect museum.ask("BOOK atlas map hall d1 d8").starts_with("ERR invalid")

  museum.go_to("d8")
  expect museum.ask(each("BOOKINGS map", "BOOKINGS")) == ""
  expect museum.ask("BOOK atlas map hall d0 d9").starts_with("ERR invalid")
}

test "a group is booked whole or not at all, and each booking then belongs to its object" {
  var museum = open_hall("gown", ["OBJECT veil 6000 1", "GROUP bride gown veil"])
  expect museum.ask("BOOK wedding bride hall d100 d106")
    == "ERR unfit: fits=no group=bride leave=d105 estimate=yes limited-by=veil"
  expect museum.ask("BOOKINGS") == ""

  museum.run(["BOOK wedding bride hall d100 d103", "UNGROUP bride"])
  museum.run(["OBJECT fan 12000 1", "GROUP bride fan"])
  expect museum.ask("BOOKINGS {each("gown", "veil")}").contains(" until=d103 fits=yes ")
  expect museum.ask("BOOKINGS bride") == ""
}

test "a member can be shown alone, even if its group wouldn't fit" {
  var museum = open_hall("gown veil", ["ALLOW veil 1200 1", "GROUP bride gown veil"])
  expect museum.ask("FITS bride hall d10 d15").lines()[0]
    == "fits=no group=bride leave=d11 estimate=yes limited-by=veil"
  expect museum.ask("FITS gown hall d10 d15") == """
    fits=yes object=gown leave=none estimate=yes
    object=gown available=12000 lux-hours=6000 estimated=6000 estimated-minutes=7200
    """
  expect museum.ask("BOOK solo gown hall d10 d15") == ""
  expect museum.ask("BOOKINGS bride").lines().map(line => field(line, "object")) == ["gown"]
}

test "a show is canceled for all of its objects, or for those that are named" {
  var museum = silk_booked_for_spring()
  museum.run(["OBJECT lace 9000 1", "OBJECT fan 9000 1", "GROUP pair fan lace"])
  museum.run(["BOOK spring lace hall d90 d91", "BOOK gala lace hall d1 d2"])
  (name, left) = each(("", 0), ("silk", 1), ("pair", 1))
  expect museum.ask("CANCEL spring {name}") == ""
  expect museum.ask("BOOKINGS").count("show=spring ") == left
  expect museum.ask("BOOKINGS {name}").count("show=spring ") == 0
  expect museum.ask("BOOKINGS").count("show=gala ") == 1
  expect museum.ask("CANCEL spring {name}") == "ERR missing: there's no such booking for spring"
}

test "a booking can be canceled until its closing" {
  var museum = silk_booked_for_spring()
  (time, reply) =
    each(("d105+1439", ""), ("d106", "ERR missing: there's no such booking for spring"))
  museum.go_to(time)
  expect museum.ask("CANCEL spring lace") == "ERR missing: there's no object or group called lace"
  expect museum.ask(each("CANCEL spring", "CANCEL spring silk")) == reply
}
