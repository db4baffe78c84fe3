import ./helpers { Museum, open_gallery, open_hall }

fn silk_booked_for_spring() -> Museum {
  open_hall(["OBJECT silk 12000 1", "BOOK spring silk hall d100 d106"])
}

fn Museum.verdict(edit self, plan: Str) -> Text { @ask("FITS {plan}").lines()[0] }

test "a plan ends at the first minute that would rob a later booking" {
  var museum = silk_booked_for_spring()
  expect museum.ask("FITS silk hall d50 d56") == """
    fits=no object=silk leave=d54 estimate=yes for=spring
    object=silk available=12000 lux-hours=7200 estimated=7200 estimated-minutes=8640
    """
  expect museum.ask("BOOK gala silk hall d50 d54+1")
    == "ERR unfit: fits=no object=silk leave=d54 estimate=yes for=spring"
  expect museum.verdict("silk hall {each("d50 d54", "d106 d110")}").starts_with("fits=yes")
}

test "the wait before a plan can rob a booking that comes before it too" {
  var museum = silk_booked_for_spring()
  museum.run(["MOVE silk hall now"])
  expect museum.verdict("silk hall d900 d901 d5")
    == "fits=no object=silk leave=d4 estimate=yes for=spring"
}

test "of the shows that a minute robs, the first to open is named" {
  var museum = silk_booked_for_spring()
  museum.run(["BOOK autumn silk hall d200 d201"])
  expect museum.verdict("silk hall d1 d9").ends_with(" leave=d4 estimate=yes for=autumn")
  museum.run(["ALLOW silk 7200 1"])
  expect museum.verdict("silk hall d1 d9").ends_with(" leave=d1 estimate=yes for=spring")
}

test "no show is named if the minute would overspend anyway" {
  var museum = silk_booked_for_spring()
  museum.run(["ALLOW silk 0 1"])
  expect museum.verdict("silk hall d1 d9") == "fits=no object=silk leave=d1 estimate=yes"
}

test "a booking that doesn't fit is robbed only by light that counts while it overspends" {
  var museum = open_hall(["ROOM vault 0", "OBJECT silk 12000 1", "BOOK far silk hall d400 d406"])
  museum.run(["ALLOW silk 6000 1"])
  expect museum.verdict("silk vault d1 d400").starts_with("fits=yes")

  // It uses the whole allowance by d405, so it can't spare any light in the 365¼ days before that.
  expect museum.verdict("silk hall d38 d41").ends_with(" leave=d39+1080 estimate=yes for=far")
}

test "a dark night robs nothing" {
  var museum = open_gallery(["OBJECT quilt 800 1", "BOOK gala quilt east d8 d9"])
  expect museum.verdict("quilt east d1 d5")
    == "fits=no object=quilt leave=d2+600 estimate=no for=gala"
}

test "an object on display leaves the light that its booking needs" {
  var museum = silk_booked_for_spring()
  museum.run(["MOVE silk hall now"])
  line = "object=silk leave=d4 estimate=yes for=spring"
  expect museum.ask(each("ROTATE silk", "DUE d4")) == line
  expect museum.ask("DUE d3+1439") == ""

  museum.run(["CANCEL spring"])
  expect museum.ask("ROTATE silk") == "object=silk leave=d10 estimate=yes"
  expect museum.ask("CANCEL spring").starts_with("ERR missing")
  expect museum.ask("BOOK spring silk hall d100 d106")
    == "ERR unfit: fits=no object=silk leave=d10 estimate=yes"
  museum.run(["BOOK spring silk hall d100 d106 d2"])
  expect museum.ask("ROTATE silk") == line
}

test "light that will have expired robs nothing, and an object leaves for its next opening" {
  var museum = open_hall(["OBJECT lace 12000 1", "MOVE lace hall now"])
  museum.run(["BOOK far lace hall d730 d740 d1"])
  expect museum.ask("ROTATE lace") == "object=lace leave=d10 estimate=yes"
  museum.run(["BOOK far lace hall d360 d370 d1"])
  expect museum.ask("ROTATE lace") == "object=lace leave=d4+1080 estimate=yes for=far"
  museum.run(["BOOK near lace hall d3 d4"])
  expect museum.ask(each("ROTATE lace", "DUE d3")) == "object=lace leave=d3 estimate=yes for=near"
  expect museum.ask("DUE d2+1439") == ""
}

test "an opening isn't named if the object would have to leave then anyway" {
  var museum = open_hall(["ROOM vault 0", "OBJECT lace 12000 1", "MOVE lace hall now"])
  museum.run(["BOOK night lace vault d10 d11"])
  expect museum.ask("ROTATE lace") == "object=lace leave=d10 estimate=yes"
}

test "a group names the show of the member that limits it" {
  var museum = open_hall(["OBJECT gown 12000 1", "OBJECT veil 6000 1", "GROUP bride gown veil"])
  museum.run(["BOOK wedding bride hall d100 d103", "MOVE bride hall now"])
  expect museum.ask("ROTATE gown")
    == "group=bride leave=d2 estimate=yes limited-by=veil for=wedding"
  museum.run(["CANCEL wedding veil"])
  expect museum.ask("ROTATE gown") == "group=bride leave=d5 estimate=yes limited-by=veil"
  museum.run(["UNGROUP bride"])
  expect museum.ask("ROTATE gown") == "object=gown leave=d7 estimate=yes for=wedding"
}

test "if a booking doesn't fit, its object can stay only in the dark" {
  var museum = open_hall(["ROOM vault 0", "OBJECT print 12000 1"])
  museum.run(["BOOK winter print hall d100 d106", "ALLOW print 6000 1", "MOVE print vault d-1"])
  expect museum.ask("BOOKINGS print").contains(" fits=no ")
  expect museum.ask("ROTATE print") == "object=print leave=d100 estimate=yes for=winter"
  museum.run(["MOVE print hall now"])
  expect museum.ask("ROTATE print") == "object=print leave=d0 estimate=yes for=winter"
}

test "a rotation ignores a booking that has opened, and keeps the light of later ones" {
  var museum = silk_booked_for_spring()
  museum.run(["ROOM yard 100", "BOOK autumn silk hall d200 d202"])
  museum.go_to("d100")
  museum.run(["MOVE silk yard now"])
  expect museum.ask("ROTATE silk") == "object=silk leave=d104 estimate=yes for=autumn"
}

test "a booking that expects estimated light marks a rotation, unless the object is stored" {
  var museum =
    open_gallery(["ROOM vault 0", "OBJECT quilt 100 1", "BOOK far quilt vault d900 d901"])
  expect museum.ask("ROTATE quilt") == "object=quilt leave=none estimate=no"
  museum.run(["MOVE quilt east now"])
  expect museum.ask(each("ROTATE quilt", "DUE d2")) == "object=quilt leave=d1+720 estimate=yes"
}
