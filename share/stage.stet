// How far an outing has come, as people see it. That depends on its status and on today's date.

// `is_ahead` is for an outing that people are still planning on.
pub table Stage | label: Str          | is_ahead: Bool {
  proposed      | "Proposed"          | true
  agreed        | "Awaiting approval" | true
  approved      | "Approved"          | true
  under_way     | "Out today"         | true
  overdue       | "Not reported back" | false
  done          | "Done"              | false
  expired       | "Expired"           | false
  declined      | "Declined"          | false
  rejected      | "Not approved"      | false
  cancelled     | "Cancelled"         | false
}

// What can be done to an outing.
pub type Step = accept | approve | suggest | call_off | report_back
