test "every way of writing an angle gives the same one" {
  typed = each(
    "28.695",
    " 28.695° ",
    "28.695000000000000000000000000000000000",
    "२८.६९५",
    `28°41'42"`,
    "28°41′42\u{2033}",
    `28° 41' 42.000"`,
    "२८\u{a0}°\u{a0}४१′\u{202f}४२\u{2033}",
    "28°41.7'",
    "028 41 42",
  )

  angle = 28_695 * degree / 1000
  for north in ["{typed}", "{typed}N", "{typed} n"] { expect read_latitude(north) == angle }
  for south in ["-{typed}", "−{typed}", "{typed} S"] { expect read_latitude(south) == -angle }
  expect read_longitude("{typed}E") == angle and read_longitude("{typed}W") == -angle
}

test "decimals and seconds agree, even when they're finer than the unit" (whole: u8, bits: u64) {
  // Both have fifteen decimals.
  one = 1_000_000_000_000_000
  (degrees, fraction) = (whole % 180, Int(bits % u64(one)))
  (seconds, rest) = (fraction * 3600 / one, fraction * 3600 % one)
  expect read_longitude("{degrees}.{fraction.zero_pad(15)}")
    == read_longitude("{degrees}°{seconds / 60}′{seconds % 60}.{rest.zero_pad(15)}\u{2033}")
}

expect read_latitude(`-0°30'0"`) == -degree / 2

test "the limits are exact" {
  hair = "0".repeat(40) + "1"
  expect read_latitude("90S") == -90 * degree and read_longitude(`180°0'0.0"`) == 180 * degree
  expect read_latitude("89°59′59.{"9".repeat(40)}\u{2033}") < 90 * degree
  for typed in ["91", "-90.{hair}", "90°0′0.{hair}\u{2033}", "9".repeat(40)] {
    expect read_latitude(typed) fails :past_pole
  }

  expect read_longitude("180.{hair}W") fails :past_half_turn
  expect read_latitude(
    each(`28°60'0"`, `28°0'60"`, `28°0'99999999999999999999"`)
  ) fails :sixty_or_more
}

test "a letter has to be the field's own, and can't go with a minus" {
  expect read_latitude(each("28.5E", "28.5 w")) fails :not_north_south
  expect read_longitude(each("83.7N", "83.7S")) fails :not_east_west
  expect read_latitude(each("-28.5S", "-28.5N")) fails :minus_and_letter
}

test "a slip isn't guessed at" {
  slips = ["", "N", "-", "--28", "28,5", "28 41", "28.", "28.5.1", "1e1", "N28", "28NN", "28°41"]
  for typed in slips { expect read_latitude(typed) fails :unreadable }
  expect read_latitude(
    each(`28.5°30'`, `28°42"`, `28°-1'0"`, `2 8°1'0"`, `28°1'2"3`, `°1'2"`)
  ) fails :unreadable
}

test "any text is read or refused" (typed: Text) {
  angle = read_longitude(typed) catch _ { return }
  expect angle.abs() <= 180 * degree
}

expect to_five_decimals(read_longitude("179.999996W")) == "-180.00000"
expect to_five_decimals(-degree / 2) == "-0.50000" and to_five_decimals(-1) == "0.00000"
