test "reads each field" {
  found = read_test("  ext4/001\t1m30s  0.5% required a.c:1  b.c:2")
  expect found
    == Test { name: "ext4/001", time: 90s, flake: FlakeRate { percent: 0.5 }, is_required: true }
}

test "a test may be instant, always fail, and have no branches" {
  found = read_test("t 0s 100% optional ")
  expect found.time == 0s and found.flake.percent == 100.0 and not found.is_required
}

test "a time has a unit, and isn't negative" {
  expect read_test("t {each("", "12", "-1s", "soon", "99999999y")} 0% optional") fails :bad_time
}

test "a flake rate is a percentage" {
  rate = each("", "0.5", "%", "-1%", "100.1%", "nan%", "inf%")
  expect read_test("t 1s {rate} optional") fails :bad_flake_rate
}

test "a misspelled kind isn't taken for a branch" {
  expect read_test("t 1s 0% {each("", "requierd a", "a b")}") fails :bad_kind
}

test "a name is safe to print" {
  expect read_name("tëst") == "tëst"
  expect read_name([0x1b, '[', 'm']) fails :bad_name
  expect read_name([0xff]) fails :bad_name
}
