test "each kind of notice that version 1 queued is read as the same news" {
  day = Date.of(2027, 3, 6) else never
  figures = Split("anna", 4, "beni", 3)
  report = """
    "day": "2027-03-06", "taken": \{
      "first": \{"resident_id": "anna", "steres": 4}, "second": \{"resident_id": "beni", "steres": 3}
    }
    """
  (fields, news): (Text, News) = each(
    ("", :standing),
    (`, "is_back": false`, :standing),
    (`, "dropped_day": "2027-03-06", "is_back": false`, :started_over(day)),
    (`, "is_back": true`, :brought_back),
    (`, "report": {` + report + "}", :reported(day, figures)),
    (
      `, "report": {` + report + `, "correction": {"was": {"undivided": 9}, "reason": "Slip"}}`,
      :corrected(day, :undivided(9), figures, "Slip"),
    ),
  )
  saved: Text = `{"outing_id": "out", "recipient_id": "beni"` + fields + "}"
  expect json.decode_saved<Notice>(saved) == Notice { outing_id: "out", recipient_id: "beni", news }
}
