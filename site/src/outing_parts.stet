// The ways that an outing is drawn in a list.
import locale
import time { Date }
import ../../share/stage { Stage }
import ../../src/outings { ListedOuting }

pub fn day_text(day: Date) -> Text {
  "{locale.date(day, :short_weekday)}, {locale.date(day, :month_and_day)}"
}

pub fn pair_text(outing: ListedOuting) -> Text { "{outing.proposer} and {outing.partner}" }

table tone(stage: Stage) -> Literal {
  :proposed or :agreed    => "warning"
  :approved or :under_way => "success"
  :overdue or :rejected   => "danger"
  else                    => ""
}

pub view StageBadge(stage: Stage) { <span class="badge {tone(stage)}">{stage.label}</span> }
