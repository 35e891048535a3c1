test "each way to write a time" {
  expect parse("250ms") == 250
  expect parse("4s") == 4000
  expect parse(each("1.5s", "1,5s", "1.500000s")) == 1500
  expect parse("1.001s") == 1001
  expect parse("2min") == 120_000
  expect parse(each("1h", "60:00", "1:00:00")) == 3_600_000
  expect parse(each("3:12.05", "03:12,050")) == 192_050
}

test "a time is never rounded" {
  expect parse(each("1.0005s", "0:01.0000000000000000000001")) fails :too_fine
}

test "what isn't a time is refused" {
  expect parse(
    each("", "5", "s", "-1s", "+1s", "1.s", ".5s", "1.5ms", "1h30", "1,2.3s")
  ) fails :malformed
  expect parse(each("1:5", "1:60", "1:60:00", ":30", "1:00:00:00", "1.5:00")) fails :malformed
}

test "the longest time" {
  expect parse("9007199254740991ms") == max_millis
  expect parse(
    each("9007199254740992ms", "9223372036854775807h", "99999999999999999999s")
  ) fails :too_long
}

test "hours are only written when there are some" {
  expect clock(0) == "0:00.000"
  expect clock(3_599_999) == "59:59.999"
  expect clock(3_723_004) == "1:02:03.004"
}

test "a time reads back as it was written" (time: Millis) { expect parse(clock(time)) == time }

test "a time in seconds is exact, and any digit past the milliseconds is refused" (time: Millis) {
  seconds = "{time / 1000}{each(".", ",")}{(time % 1000).zero_pad(3)}"
  expect parse("{seconds}s") == time
  expect parse("{seconds.trim_suffix("0").trim_suffix("0")}s") == time
  expect parse("{seconds}{each("1", "09", "500")}s") fails :too_fine
}
