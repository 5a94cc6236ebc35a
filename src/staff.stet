// The HTTP routes through which billing staff see the results, and decide on flags.
import error
import json { Json }
import url
import server/http { Request, Response, SignedIn }
import server/store
import server/verbs { Verbs }
import ./billing { BillingPeriod, Status }
import ./decisions { Decision, FlagState, Note }
import ./flags { History }
import ./readings { MeterName, WattHours }
import ./reports { FlagView, ReadingPage, Span }
import ./state { database, Meter, State }

const meters_per_page = 1_000
const rows_per_page = 10_000
const readings_per_billing_page = 2_000_000  // It's as many as one meter may have.

pub fn add_routes(edit router: http.Router<Text>) {
  router.require_sign_in_everywhere()  // A route that's open to anyone won't build.
  router.read("GET /meters", list_meters)
  router.read("GET /meters/:name", show_meter)
  router.write("POST /meters/:name/flags/:number/accept", accept_flag)
  router.write("POST /meters/:name/flags/:number/reopen", reopen_flag)

  // These go through a meter's whole history.
  router.with(http.Options { cpu: 5s }, group => {
    group.read("GET /meters/:name/readings", list_readings)
    group.read("GET /meters/:name/flags", list_flags)
    group.read("GET /billing", run_billing)
  })
}

// The library ignores a query name that a route doesn't take, so a misspelled `from` would get the
// total of too long a time.
pub fn refuse_other_names(request: Request, taken: [Str]) {
  (_, query) = request.target().cut('?')
  for param in url.parse_query(query else "") {
    if not taken.has(param.name) {
      fail error.with_field(error.bad_request("this route doesn't take it"), param.name)
    }
  }
}

// ## Meters

data Cursor is http.Query { cursor: Text = "" }

type Outcome = complete | failed

data MeterView is Json {
  name: MeterName,
  readings: Size,
  energy_wh: WattHours,
  flags: Size,
  open_flags: Size,
  last_call: Moment,
  last_outcome: Outcome,
  fault: Text?,
  last_complete: Moment?,
  skipped_rows: Size,
  first_skipped: Text?,
}

data MeterList is Json { meters: List<MeterView>, next: Text? }

fn view_of(name: MeterName, meter: Meter) -> MeterView {
  MeterView {
    name,
    readings: meter.readings,
    energy_wh: meter.energy,
    flags: meter.flags,
    open_flags: meter.flags - meter.accepted_flags,
    last_call: meter.last_call,
    last_outcome: if meter.fault is none { :complete } else { :failed },
    fault: meter.fault,
    last_complete: meter.last_complete,
    skipped_rows: meter.skipped_rows,
    first_skipped: meter.first_skipped,
  }
}

// The library would answer a cursor that it didn't make with the first page.
pub fn page_of<Item: Owned>(
  meters: store.Table<MeterName, Meter>,
  cursor: Str,
  size: Int,
  to_item: fn(MeterName, Meter) -> Item,
) -> store.Page<Item> {
  // No meter is ever forgotten, so a real cursor is the one for the meter just before its page.
  if cursor != "" {
    first = meters.all().page(cursor, 1, (name, _) => name).items.first() else fail bad_cursor()
    last = meters.all().before(first).reversed().limit(1).keys().first() else fail bad_cursor()
    if meters.all().from(last).page("", 1, (name, _) => name).next != cursor { fail bad_cursor() }
  }

  meters.all().page(cursor, size, (name, meter) => to_item(name, meter))
}

fn bad_cursor() -> error.Error {
  error.with_field(error.bad_request("must be the next of an earlier page"), "cursor")
}

fn list_meters(_: SignedIn<Text>, request: Request, query: Cursor) -> MeterList {
  refuse_other_names(request, ["cursor"])
  database.read(request, state => {
    page =
      page_of(state.meters, query.cursor, meters_per_page, (name, meter) => view_of(name, meter))
    MeterList { meters: page.items, next: page.next }
  })
}

fn show_meter(_: SignedIn<Text>, request: Request, name: MeterName) -> MeterView {
  refuse_other_names(request, [])
  database.read(request, state => view_of(name, error.found(state.meters.get(name))))
}

// ## One meter's history

data Selection { from: Moment?, to: Moment?, after: Size = 0 }
Selection is http.Query { null_is_none = false }  // An empty `from` or `to` is refused.

const selection_names: [Str] = ["from", "to", "after"]

fn Selection.span(self) -> Span {
  if @from is some(from) and @to is some(to) and from > to {
    fail error.bad_request("from is after to")
  }

  Span { from: @from, to: @to }
}

fn history_of(state: State, name: MeterName) -> History {
  _ = error.found(state.meters.get(name))
  state.history(name)
}

fn list_readings(
  _: SignedIn<Text>,
  request: Request,
  name: MeterName,
  query: Selection,
) -> ReadingPage {
  refuse_other_names(request, selection_names)
  span = query.span()
  database.read(request, state => {
    reports.reading_page(history_of(state, name), span, query.after, rows_per_page)
  })
}

data FlagList is Json { flags: List<FlagView>, next: Size? }

fn list_flags(_: SignedIn<Text>, request: Request, name: MeterName, query: Selection) -> FlagList {
  refuse_other_names(request, selection_names)
  span = query.span()
  database.read(request, state => {
    page = reports.flag_page(history_of(state, name), span, query.after, rows_per_page)
    FlagList {
      flags: page.flags.map(flag => reports.flag_view(flag, state.decision(name, flag))),
      next: page.next,
    }
  })
}

// ## The billing run

data BillingQuery { from: Moment, to: Moment, status: Status?, cursor: Text = "" }
BillingQuery is http.Query { null_is_none = false }  // An empty `status` is refused.

fn BillingQuery.period(self) -> BillingPeriod {
  if @from >= @to {
    fail error.with_field(error.bad_request("must be before to"), "from")
  }

  BillingPeriod { from: @from, to: @to }
}

data BillingRow is Json {
  name: MeterName,
  status: Status,
  readings: Size,
  energy_wh: WattHours,
  energy_kwh: Int,
  missing_seconds: json.Number,
  open_flags: Size,
}

data BillingPage is Json { meters: List<BillingRow>, next: Text? }

fn run_billing(_: SignedIn<Text>, request: Request, query: BillingQuery) -> BillingPage {
  refuse_other_names(request, ["from", "to", "status", "cursor"])
  period = query.period()
  database.read(request, state => {
    page = names_to_bill(state.meters, query.cursor)
    rows = page.items.map(name => billing_row(state, name, period))
    BillingPage {
      meters: rows.filter(row => query.status is none or query.status == row.status),
      next: page.next,
    }
  })
}

// A row takes its meter's whole history, even if it's then left out for its status. So a page ends
// early if the histories are long, to keep within a request's time.
fn names_to_bill(
  meters: store.Table<MeterName, Meter>,
  cursor: Str,
  max_readings: Size = readings_per_billing_page,
) -> store.Page<MeterName> {
  var count = 0, total = 0
  for size in page_of(meters, cursor, meters_per_page, (_, meter) => meter.readings).items {
    total += size
    if count > 0 and total > max_readings { break }
    count += 1
  }

  page_of(meters, cursor, count, (name, _) => name)
}

fn billing_row(state: State, name: MeterName, period: BillingPeriod) -> BillingRow {
  summary = billing.summarize(state.history(name), state.accepted_flags(name), period)
  BillingRow {
    name,
    status: summary.status,
    readings: summary.readings,
    energy_wh: summary.energy,
    energy_kwh: summary.energy_kwh,
    missing_seconds: exact_seconds(summary.missing),
    open_flags: summary.open_flags,
  }
}

type Seconds = Decimal(6)

// A period can end partway through a second, and rounded times wouldn't add up.
fn exact_seconds(length: Duration) -> json.Number {
  json.Number.of(Seconds.units(length.micros()).text().without_trailing_zeros())
    else panic("a decimal is a number")
}

// ## Decisions on flags

// A flag goes by its `before_reading`.
type FlagNumber = Size where it >= 1

data Reason is Json { note: Note }

// The library's own refusal of an empty body wouldn't name the note.
fn note_in(body: http.Body) -> Note {
  reason = json.decode<Reason>(body.bytes) catch _ {
    refusal = error.bad_request("must be sent as JSON, with 1 to 200 characters, and not be blank")
    fail error.with_field(refusal, "note")
  }

  reason.note
}

fn accept_flag(
  caller: SignedIn<Text>,
  request: Request,
  name: MeterName,
  number: FlagNumber,
  body: http.Body,
) -> Response {
  decide(caller, request, name, number, body, :accepted)
}

fn reopen_flag(
  caller: SignedIn<Text>,
  request: Request,
  name: MeterName,
  number: FlagNumber,
  body: http.Body,
) -> Response {
  decide(caller, request, name, number, body, :open)
}

fn decide(
  caller: SignedIn<Text>,
  request: Request,
  name: MeterName,
  number: FlagNumber,
  body: http.Body,
  wanted: FlagState,
) -> Response {
  refuse_other_names(request, [])
  note = note_in(body)
  database.write(request, caller, (state, tx) => {
    decision = Decision { state: wanted, by: tx.user_id, at: tx.now, note }
    flag = state.decide(name, number - 1, decision) catch refusal {
      match refusal {
        :no_such_flag => fail error.not_found()
        :already_in_that_state => fail error.conflict("the flag is already {wanted}")
      }
    }

    http.json_of(200, reports.flag_view(flag, decision))
  })
}
