test "a shift may reach its limit, but not pass it" {
  platform: Limit = :room(10, 40)
  expect platform.allows(10) and not platform.allows(11)
  expect platform.allows(-40) and not platform.allows(-41)
  expect unlimited.allows(each(Int.min_value(), Int.max_value()))
}

test "a limit reads back as it's shown" (limit: Limit) { expect parse_limit(limit.text()) == limit }
