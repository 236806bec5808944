import ./row { Row }

fn lead_end(method: Method, call: Call) -> Text? {
  if not method.has(call) { return none }

  var row = Row.rounds(method.stage)
  for change in method.changes(call) { row = row.after(change) }
  row.digits()
}

fn lead_ends(method: Method) -> Text {
  Call.all.map(call => lead_end(method, call) else "none").join(" ")
}

test "the standard methods end their leads where ringers expect" {
  expect lead_ends(Method.standard(3)) == "231 none none"
  expect lead_ends(Method.standard(4)) == "1342 1234 none"
  expect lead_ends(Method.standard(5)) == "13524 12354 13245"
  expect lead_ends(Method.standard(6)) == "135264 123564 132564"
  expect lead_ends(Method.standard(7)) == "1352746 1235746 1325746"
  expect lead_ends(Method.standard(8)) == "13527486 12357486 13257486"
}

test "a call replaces as many of the lead's last changes as it has" {
  method = Method.of(6, MethodText { lead: "x16x12", bob: "34.14", single: "12.34.56.16" })
  expect method.changes(:plain) == read_changes("x16x12", 6)
  expect method.changes(:bob) == read_changes("x16.34.14", 6)
  expect method.changes(:single) == read_changes("12.34.56.16", 6)
}

test "a call may be blank" {
  method = Method.of(6, MethodText { lead: "x16", bob: "  ", single: "14" })
  expect Call.all.filter(call => method.has(call)) == [:plain, :single]
}

test "a bad method is refused, with the field that's at fault" {
  expect Method.of(6, MethodText { lead: " " }) fails BadMethod { call: :plain, fault: :empty_lead }
  expect Method.of(6, MethodText { lead: "13" }) fails BadMethod { call: :plain, .. }
  expect Method.of(6, MethodText { lead: "x16", bob: "13" }) fails BadMethod { call: :bob, .. }
  expect Method.of(6, MethodText { lead: "x", single: "13" }) fails BadMethod { call: :single, .. }
  expect Method.of(6, MethodText { lead: "x16", bob: "14.12.14" }) fails BadMethod {
    call: :bob,
    fault: :longer_than_lead,
  }

  expect Method.of(6, MethodText { lead: "x16x", single: "x14,12" }) fails BadMethod {
    call: :single,
    fault: :longer_than_lead,
  }
}
