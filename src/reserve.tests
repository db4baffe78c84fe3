import ./helpers { Museum, open_gallery, open_hall }

fn silk_booked_for_spring() -> Museum {
  open_hall(["OBJECT silk 12000 1", "BOOK spring silk hall d100 d106"])
}

fn Museum.verdict(edit self, plan: Str) -> Text { @ask("FITS {plan}").lines()[0] }

test "a plan ends at the first minute that would rob a later booking" {
  var museum = silk_booked_for_spring()
  expect museum.ask("FITS silk hall d50 d56") == """
    fits=no object=silk leave=d54 estimate=yes for=spring
    object=silk available=12000 lux-hours=7200 estimated=7200 estimated-minutes=8640
    """
  expect museum.ask("BOOK gala silk hall d50 d54+1")
    == "ERR unfit: fits=no object=silk leave=d54 estimate=yes for=spring"
  expect museum.verdict("silk hall {each("d50 d54", "d106 d110")}").starts_with("fits=yes")
}

test "the wait before a plan can rob a booking that comes before it too" {
  var museum = silk_booked_for_spring()
  museum.run(["MOVE silk hall now"])
  expect museum.verdict("silk hall d900 d901 d5")
    == "fits=no object=silk leave=d4 estimate=yes for=spring"
}

test "of the shows that a minute robs, the first to open is named" {
  var museum = silk_booked_for_spring()
  museum.run(["BOOK autumn silk hall d200 d201"])
  expect museum.verdict("silk hall d1 d9").ends_with(" leave=d4 estimate=yes for=autumn")
  museum.run(["ALLOW silk 7200 1"])
  expect museum.verdict("silk hall d1 d9").ends_with(" leave=d1 estimate=yes for=spring")
}

test "no show is named if the minute would overspend anyway" {
  var museum = silk_booked_for_spring()
  museum.run(["ALLOW silk 0 1"])
  expect museum.verdict("silk hall d1 d9") == "fits=no object=silk leave=d1 estimate=yes"
}

test "a booking that doesn't fit is robbed only by light that counts while it overspends" {
  var museum = open_hall(["ROOM vault 0", "OBJECT silk 12000 1", "BOOK far silk hall d400 d406"])
  museum.run(["ALLOW silk 6000 1"])
  expect museum.verdict("silk vault d1 d400").starts_with("fits=yes")

  // It uses the whole allowance by d405, so it can't spare any light in the 365¼ days before that.
  expect museum.verdict("silk hall d38 d41").ends_with(" leave=d39+1080 estimate=yes for=far")
}

test "a dark night robs nothing" {
  var museum = open_gallery(["OBJECT quilt 800 1", "BOOK gala quilt east d8 d9"])
  expect museum.verdict("quilt east d1 d5")
    == "fits=no object=quilt leave=d2+600 estimate=no for=gala"
}
