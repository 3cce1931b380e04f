// Judges each notice of random haggling, and keeps what a site would know from those alone.
import ../actions { Action }
import ../terms { Notice, OfferId, Request, Status }
import ./model { Model }

// What the notices so far have said of an offer.
pub data Report { status: Status, request: Request? = none }

pub data Reports { by_offer: Map<OfferId, Report> = Map() }

// What ran out as the clock moved on has to come in order, each at its own deadline.
pub fn Reports.add_lapses(edit self, notices: [Notice], model: Model) {
  expect notices.map(notice => (notice.at, notice.offer)).is_sorted()
  for notice in notices {
    deadline = model.deadline(notice.offer)
    if notice.request is none {
      expect deadline == notice.at
    } else {
      expect @by_offer[notice.offer].request?.expires == notice.at and deadline != notice.at
    }

    @by_offer[notice.offer] = report_after(@by_offer.get(notice.offer), notice, none)
  }
}

// What an action caused has to be dated now, and a reschedule has just one notice.
pub fn Reports.add_effects(edit self, notices: [Notice], action: Action, now: Moment) {
  expect action is not :reschedule(_) or notices.size == 1
  for notice in notices {
    expect notice.at == now
    @by_offer[notice.offer] = report_after(@by_offer.get(notice.offer), notice, action)
  }
}

// Each notice has to be news, of either a status or a request. Only a reschedule's may repeat a
// status, and that one doesn't end a request.
fn report_after(was: Report?, notice: Notice, cause: Action?) -> Report {
  if cause is some(:reschedule(change)) {
    expect was is not none and notice.request is none
    expect notice.offer == change.offer and notice.status == :accepted(change.due)
    return Report { status: notice.status, request: was?.request }
  }

  news = notice.request else {
    expect was?.status != notice.status
    return Report { status: notice.status }
  }

  expect was?.status == notice.status and (was?.request is none) == (news is :made(_))
  Report { status: notice.status, request: if news is :made(request) { request } else { none } }
}
