// A mail about an outing, as it's saved until it has been sent.
import json { Json }
import time { Date }
import /share/wood { Haul, Split }

pub data Notice { outing_id: Text, recipient_id: Text, news: News }

// The first three describe the outing as it is when the mail is sent. So one that was held up can't
// announce an approval that has since been withdrawn. The other two keep their own figures.
pub type News =
  | standing
  | started_over(dropped_day: Date)  // The two had agreed on that day, and it hadn't passed.
  | brought_back                     // Its plot has reopened.
  | reported(day: Date, taken: Split)
  | corrected(day: Date, was: Haul, taken: Split, reason: Text)

pub fn News.is_about_a_report(self) -> Bool { self is :reported(_, _) | :corrected(_, _, _, _) }

pub Notice is Json {
  is_saved = true
  version = 2

  fn upgrade(take old: NoticeV1) -> Notice {
    Notice { outing_id: old.outing_id, recipient_id: old.recipient_id, news: old.news() }
  }
}

// Version 1 had a field for each kind of news, and set one of them at most.
data NoticeV1 {
  outing_id: Text,
  recipient_id: Text,
  dropped_day: Date? = none,
  report: ReportNews? = none,
  is_back: Bool = false,
}

pub NoticeV1 is Json

data ReportNews { day: Date, taken: Split, correction: Correction? = none }
data Correction { was: Haul, reason: Text }

fn NoticeV1.news(self) -> News {
  if @report is some(report) {
    correction = report.correction else return :reported(report.day, report.taken)
    return :corrected(report.day, correction.was, report.taken, correction.reason)
  }

  if @is_back { return :brought_back }
  if @dropped_day is some(day) { :started_over(day) } else { :standing }
}
