test "a link dials the same number however it's written" {
  (start, dialed_start) = each(
    ("0", "0"),
    (" 0", "0"),
    ("(0)", "0"),
    (" (0) ", "0"),
    ("+49 ", "+49"),
    ("+49 (0)", "+49"),
    (" (+49) (0) ", "+49"),
    ("0049 ", "0049"),
    ("0049(0)", "0049"),
  )
  gap = each("", " ", "/", " - ")
  expect dialed("{start}171{gap}200{gap}5670") == "{dialed_start}1712005670"
}
