// Walks the prefixes, of which those in `bad` share one problem.
fn ranges_of(prefixes: List<Prefix>, bad: List<Prefix>) -> List<Range> {
  walk<Bool>(prefixes, prefix => if bad.has(prefix) { [true] } else { [] }).map(found => found.0)
}

fn all_ten(prefix: Prefix) -> List<Prefix> {
  List.filled_by<Prefix>(10, digit => "{prefix}{digit}")
}

test "longer prefixes join a range or are left out of it" {
  expect ranges_of(["4479", "447", "44", "441", "45", "44"], bad: ["44", "441", "4479"]) == [
    Range { prefix: "44", except: ["447"], example: "442" },
    Range { prefix: "4479", except: [], example: "4479" },
  ]
}

test "a prefix whose numbers all belong to longer ones has no problem of its own" {
  var prefixes = all_ten("44")
  prefixes.push("44")
  expect ranges_of(prefixes, bad: ["44"]).is_empty()
  expect ranges_of(prefixes, bad: ["44", "445"]).map(range => range.example) == ["445"]
}

test "a gap is found however deep it is" {
  later = (all_ten("4") + all_ten("47")).filter(prefix => prefix != "47").sorted()
  expect undivided_prefix("4", later) is none
  expect undivided_prefix("4", later.filter(prefix => prefix != "473")) == "473"
}
