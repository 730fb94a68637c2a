test "a height is read from sea level or from the ground" {
  (typed, height): (Str, Int?) = each(
    ("8848.86", 884_886),
    (" 8,091 ", 809_100),
    ("८०९१", 809_100),
    ("+4.5", 200_450),
    ("-500", -50_000),
    ("9000.01", none),
    ("+7001", none),
    ("2,5", none),
    ("1.234", none),
    ("", none),
    ("99999999999999999999", none),
  )

  values = Values { entries: [(:height, typed)] }
  if height is some(expected) {
    expect values.height(200_000) == expected
  } else {
    expect values.height(200_000) fails _
  }
}

test "a name needs something that shows, and then keeps what doesn't" {
  unseen = [
    "",
    " ",
    "\u{ad}",
    "\u{200b}",
    "\u{200c}",
    "\u{200d}",
    "\u{2060}",
    "\u{3164}",
    "\u{fe0f}",
    "\u{feff}",
  ]
  for first in unseen {
    for last in unseen {
      nothing = "{first} {last}"
      values = Values { entries: [(:local, nothing), (:visitor, "र्{nothing}य")] }
      expect values.name(:local) fails _
      expect values.name(:visitor) == "र्{nothing}य"
      expect values.names() == Names { local: "र्{nothing}य", visitor: "र्{nothing}य" }
    }
  }
}

test "a name with a control character is refused, and not taken for blank" {
  values = Values { entries: [(:local, "Seto"), (:visitor, "Whi\x01te")] }
  expect values.names() fails Mistake { field: :visitor, .. }
}
