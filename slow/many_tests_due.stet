// With many waivers of the largest size on the same substitutes, every test is due for all of them.
// The list has to give each on one of its pages, and an assessment has to give them all at once.
// It takes about a minute, so the gate leaves it out. After `stet build`, run:
//
//     PROGRAM=tmp/main PORT=8099 URL=http://127.0.0.1:8099 DATA=$(mktemp -d) \
//       stet run slow/many_tests_due.stet
import json
import settings
import web
import /test/support/built {
  add_largest_bank, approve, ask, check, hire, max_days, sign_in, start, stop,
}

const waiver_count = 600

fn main() {
  url = settings.url("URL") else panic("URL isn't set")
  server = start()
  (_, admin) = sign_in(url, "/login", "root")
  (tester, member) = (hire(url, admin, "tester"), hire(url, admin, "committee"))

  (systems, sets) = add_largest_bank(admin, tester)

  // These are a day short of the maximum, in case midnight passes meanwhile.
  ids = List.filled_by(waiver_count + 1, _ => ask(admin, "mfa", systems, sets, max_days - 2))
  for id in ids[1..] { approve(member, id) }

  test_count = sets.sum(set => set.size) * systems.size
  var listed = 0, cursor: Text? = ""
  while cursor is some(next) {
    page = tester.get("/tests-due?limit=200&cursor={next}").body
    listed += warnings_in(page)
    cursor = json.parse(page).at("next").opt_text()
  }

  check(listed == test_count * waiver_count, "the list has the wrong number of warnings")
  assessment = member.request("/waivers/{ids[0]}/assessment", web.Request { max_body: 1 << 28 })
  check(
    warnings_in(assessment.body) == test_count * ids.size,
    "the assessment has the wrong number",
  )
  stop(server)
}

// Counts the waivers that are given a day of suspension.
fn warnings_in(body: [u8]) -> Int {
  (body.utf8() else panic("JSON is text")).count(`"suspended_from":"`)
}
