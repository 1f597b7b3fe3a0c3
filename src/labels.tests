import ./samples { comment, file_of, p }

expect unlabeled(labeled("Ann", 12)) == "Ann"
expect unlabeled(labeled("", 1)) == ""
expect unlabeled("[#team] Ann") == "[#team] Ann"
expect number_of(labeled("Ann", 12)) == 12
expect number_of(each("Ann", "[#team] Ann", "[#12")) is none

test "only labeled comments are removed, along with their ends" {
  own = comment("Bo", "Mine", "seas")
  nodes = flat_xml.parse(file_of(p("The {comment("[#1] Ann", "Why?", own)} rise")))
  expect without_labeled(nodes) == flat_xml.parse(file_of(p("The {own} rise")))
}
