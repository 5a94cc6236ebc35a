// The HTTP routes through which billing staff see the results. None of them changes anything.
import json { Json }
import server/http { Request, SignedIn }
import server/verbs { Verbs }
import ./readings { MeterName, WattHours }
import ./state { database, Meter }

const meters_per_page = 1_000

pub fn add_routes(edit router: http.Router<Text>) { router.read("GET /meters", list_meters) }

data Cursor is http.Query { cursor: Text = "" }

type Outcome = complete | failed

data MeterView is Json {
  name: MeterName,
  readings: Size,
  energy_wh: WattHours,
  flags: Size,
  last_call: Moment,
  last_outcome: Outcome,
  fault: Text?,
  last_complete: Moment?,
}

data MeterList is Json { meters: List<MeterView>, next: Text? }

fn view_of(name: MeterName, meter: Meter) -> MeterView {
  MeterView {
    name,
    readings: meter.readings,
    energy_wh: meter.energy,
    flags: meter.flags,
    last_call: meter.last_call,
    last_outcome: if meter.fault is none { :complete } else { :failed },
    fault: meter.fault,
    last_complete: meter.last_complete,
  }
}

fn list_meters(_: SignedIn<Text>, request: Request, query: Cursor) -> MeterList {
  database.read(request, state => {
    page =
      state.meters.all().page(query.cursor, meters_per_page, (name, meter) => view_of(name, meter))
    MeterList { meters: page.items, next: page.next }
  })
}
