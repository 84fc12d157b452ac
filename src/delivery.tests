import ./planner
import ./survey

test "a link gets the fewest tries that lose no more than its share" {
  expect tries_needed(99_000, 90, 1) == 2
  expect tries_needed(99_001, 90, 1) == 3
  expect tries_needed(99_000, 90, each(2, 10)) == 3
  expect tries_needed(99_000, 90, 11) == 4
  expect tries_needed(99_000, 99, 1) == 1
  expect tries_needed(99_999, 100, 1) == 1
  expect tries_needed(1, 1, 1) == 1
}

test "the worst link meets the highest target, on the longest route that there could be" {
  expect tries_needed(99_999, 1, 1) == 1146
  expect 3353 <= tries_needed(99_999, 1, u32.max_value()) <= 3360
}

// Returns the tries of radios a, b and c at 99%, if they send these.
fn tries_for(sends: [Int], links: Str) -> List<Tries> {
  radios = "radio a sends {sends[0]}\nradio b sends {sends[1]}\nradio c sends {sends[2]}"
  tree = planner.choose_routes(survey.parse("portal p\ndeliver 99%\n{radios}\n{links}"))
  tree.routes[1..].map(route => route.tries)
}

test "a link's smallest share counts, of those from radios that make readings" {
  expect tries_for([1, 1, 1], "link c p a b 90%") == [3, 3, 2]
  expect tries_for([1, 0, 1], "link c p a b 90%") == [2, 1, 2]
}

test "a perfect link takes no share" {
  expect tries_for([1, 1, 1], "link p a\nlink a b 90%\nlink b c") == [1, 2, 1]
}

// Without a limit, the 92% link gets three tries.
test "a link that would exceed the limit gets the limit, and no other changes" {
  links = "link p a 92%\nlink a b 96%\nlink p c"
  expect tries_for([0, 1, 1], "{links}\ntries {each(3, 65_536, 4_294_967_295)}") == [3, 2, 1]
  expect tries_for([0, 1, 1], "{links}\ntries 2") == [2, 2, 1]
}

test "a limit that meets the target exactly is accepted" {
  mine = "portal p\nradio a sends 0\nradio b sends 1\nlink p a 90%\nlink a b 99%\ntries 1"
  expect planner.choose_routes(survey.parse("{mine}\ndeliver 89.1%")).routes[1].tries == 1
  expect planner.choose_routes(survey.parse("{mine}\ndeliver 89.101%")) fails :limit_too_low(1, _)
}

// Without a limit, a 93% link gets two tries, and the 80% link gets four.
test "only the lossy links of a route that would miss the target get more tries" {
  links = "link p a 93%\nlink a b 80%\ntries 3"
  expect tries_for([0, 1, 1], "{links}\nlink {each("p", "a")} c 93%") == [3, 3, 2]
  expect tries_for([0, 1, 1], "{links}\nlink b c") == [3, 3, 1]
  expect tries_for([0, 1, 0], "{links}\nlink b c 50%") == [3, 3, 1]
}

test "one route that can't meet the target is enough to refuse a limit" {
  (sends, links) = each(
    ([0, 1, 1], "link p a 92%\nlink a b 96%\nlink p c 50%\ntries 2"),
    ([0, 1, 1], "link p a 92%\nlink a b 96%\nlink a c 50%\ntries 2"),
    ([1, 1, 1], "link p a 90%\nlink p b 99%\nlink p c\ntries 1"),
  )

  expect tries_for(sends, links) fails :limit_too_low(_, _)
}
