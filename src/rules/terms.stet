// The terms that the rules in more than one of these files use.
import server/saved_state { Tx }
import /share/wood { Split }
import ../roles { Role }
import ../rows/outing { Outing }
import ../rows/report { Report }
import ../state { State }

pub fn is_by_forester(tx: Tx) -> Bool { tx.role >= Role.forester.rank() }

// They have an account that's neither disabled nor a forester's.
pub fn is_resident(tx: Tx, id: Str) -> Bool {
  tx.members.get(id) is some(account)
    and not account.disabled
    and account.role < Role.forester.rank()
}

pub fn is_between_pair(outing: Outing, split: Split) -> Bool {
  ids = (copy split.first.resident_id, copy split.second.resident_id)
  ids == (outing.proposer_id, outing.partner_id) or ids == (outing.partner_id, outing.proposer_id)
}

pub fn closes(before: State, after: State, plot_id: Str) -> Bool {
  before.plots.get(plot_id)?.is_closed == false and after.plots.get(plot_id)?.is_closed == true
}

pub fn reopens(before: State, after: State, plot_id: Str) -> Bool { closes(after, before, plot_id) }

// Its plot reopens, and it's again just what it was when the closing cancelled it. The rules about
// who proposes, agrees and approves let this through, since they were kept at the time.
pub fn is_brought_back(before: State, after: State, id: Str) -> Bool {
  before.shelved.get(id) is some(status)
    and status.is_open
    and before.outings.get(id) is some(earlier)
    and earlier.status is :cancelled
    and after.outings.get(id) == Outing { ..earlier, status }
    and reopens(before, after, earlier.plot_id)
}

// It was done, and nothing has changed but its report.
pub fn is_corrected(was: Outing?, outing: Outing) -> Bool {
  was is some(earlier)
    and earlier.status is :done
    and outing == Outing { ..earlier, report: outing.report }
    and follows(earlier.report, outing.report)
}

pub fn follows(earlier: Report?, later: Report?) -> Bool {
  earlier is some(was) and later is some(now) and now.corrections > was.corrections
}
