// The routes for carcasses.
import error
import format { Flat }
import json { Json }
import time { Date }
import server/http { Created, Reply, Request, Response, SignedIn, Staff }
import server/saved_state { Tx }
import server/verbs { Verbs }
import ./access { Role }
import ./amounts { Cost, WasteLimit, Weight }
import ./carcass { Carcass, Label, Species, Status, Supplier }
import ./purchase_filter { PurchaseFilter }
import ./correction { Correction, CorrectionView, Values }
import ./query { WantedPage, names_in }
import ./stamp { Reason, Stamp, Voiding, VoidingView, VoidRequest }
import ./state { database, State }

pub fn add_routes(edit router: http.Router<Text>) {
  router.write("POST /carcasses", enter)
  router.read("GET /carcasses", list)
  router.read("GET /carcasses/:id", show)
  router.write("PATCH /carcasses/:id", correct)
  router.write("POST /carcasses/:id/void", void)
}

// `breakdown_id` is its breakdown that isn't void.
data CarcassView {
  id: Text,
  label: Text,
  status: Status,
  supplier: Text?,
  species: Text?,
  bought_on: Date,
  kg: Weight,
  cost: Cost,
  max_waste_percent: WasteLimit,
  entered: Stamp,
  corrections: List<CorrectionView>,
  voided: VoidingView?,
  breakdown_id: Text?,
}

CarcassView is Json { writes_null = true }

fn view(state: State, id: Str, carcass: Carcass) -> CarcassView {
  claim result.id == id and result.label == carcass.label
  claim result.supplier == carcass.supplier and result.species == carcass.species
  claim result.bought_on == (carcass.bought_on else time.date(carcass.entered.at))
  claim result.kg == carcass.kg and result.cost == carcass.cost
  claim result.max_waste_percent == carcass.max_waste_percent
  claim result.entered == carcass.entered and stamp.shows(result.voided, carcass.voided)
  claim correction.shows(result.corrections, carcass.corrections)

  Carcass { label, kg, cost, max_waste_percent, entered, voided, supplier, species, .. } = carcass
  standing = state.breakdown_of(id)
  CarcassView {
    id,
    label,
    status: carcass.status(standing.map(((_, entry)) => entry)),
    supplier,
    species,
    bought_on: carcass.purchase_date(),
    kg,
    cost,
    max_waste_percent,
    entered,
    corrections: carcass.corrections.map(it => it.view()),
    voided: voided.map(mark => mark.view()),
    breakdown_id: standing.map(((breakdown_id, _)) => breakdown_id),
  }
}

// `latest` is how the refusal names the last day that's allowed.
fn check_date(carcass: Carcass, latest: Literal) {
  if not carcass.has_possible_date() {
    fail error.with_field(
      error.bad_request("must be from 2000-01-01 through {latest}"),
      "bought_on",
    )
  }
}

data NewCarcass is Json {
  label: Label,
  kg: Weight,
  cost: Cost,
  max_waste_percent: WasteLimit,
  supplier: Supplier?,
  species: Species?,
  bought_on: Date?,
}

fn enter(caller: Staff<Text>, request: Request, new: NewCarcass) -> Response {
  database.write(request, caller, (state, tx) => {
    access.check_manager(tx)
    NewCarcass { label, kg, cost, max_waste_percent, supplier, species, bought_on } = new
    entered = stamp.of(tx)
    carcass = Carcass { label, kg, cost, max_waste_percent, entered, supplier, species, bought_on }
    check_date(carcass, "tomorrow in UTC")

    id = tx.new_id()
    state.carcasses.insert(id, carcass)
    Created(view(state, id, carcass)).respond()
  })
}

data CarcassList { carcasses: List<CarcassView>, next: Text? }
CarcassList is Json { writes_null = true }

type OptionalField = supplier | species

fn OptionalField.is_set_in(self, carcass: Carcass) -> Bool {
  match self {
    :supplier => carcass.supplier is not none
    :species => carcass.species is not none
  }
}

// What a carcass still needs, such as cutting or a supplier. A report takes neither.
data ProgressFilter { status: Status?, without: OptionalField? }
ProgressFilter is http.Query { null_is_none = false }

fn list(
  _: SignedIn<Text>,
  request: Request,
  purchases: PurchaseFilter,
  progress: ProgressFilter,
  wanted: WantedPage,
) -> CarcassList {
  query.check_names(request, "this list", [
    names_in(purchases),
    names_in(progress),
    names_in(wanted),
  ])
  purchases.check_dates()
  database.read(request, state => {
    newest_first = state.carcasses.all().reversed()
    page = newest_first.page(wanted.from, wanted.limit, (id, carcass) => {
      if not purchases.matches(carcass) { return none }
      if progress.without is some(field) and field.is_set_in(carcass) { return none }
      shown = view(state, id, carcass)
      if progress.status is none or progress.status == shown.status { shown } else { none }
    })

    CarcassList { carcasses: page.items, next: page.next }
  })
}

fn show(_: SignedIn<Text>, request: Request, id: Str) -> CarcassView {
  database.read(request, state => view(state, id, error.found(state.carcasses.get(id))))
}

// Returns a carcass that can still be cut or voided, or fails with the reason why it can't.
pub fn find_uncut(state: State, id: Str) -> Carcass {
  claim succeeds == state.is_uncut(id)
  claim if succeeds { state.carcasses.row(id) == result }

  carcass = error.found(state.carcasses.get(id))
  check_not_void(carcass)
  if state.breakdowns.count_by(it => it.standing, id) > 0 {
    fail error.conflict("this carcass has a breakdown that isn't void", code: "already_cut")
  }

  carcass
}

fn check_not_void(carcass: Carcass) {
  if carcass.voided is not none { fail error.conflict("this carcass is void", code: "void") }
}

data WantedCorrection is Json { reason: Reason, values: Flat<Values> }

spec fn can_take(state: State, tx: Tx, id: Str, values: Values) -> Bool {
  carcass = state.carcasses.row(id) else return false
  keeps_figures =
    (values.kg else carcass.kg) == carcass.kg and (values.cost else carcass.cost) == carcass.cost
  may_change_figures = tx.role >= Role.owner.rank or not state.had_big_loss(id)
  carcass.voided is none
    and Carcass {
      ..carcass,
      bought_on: values.bought_on else carcass.bought_on,
    }.has_possible_date()
    and (keeps_figures or state.is_uncut(id) and may_change_figures)
}

// Returns the carcass as it's to be saved, or fails with the reason why it can't be corrected.
fn corrected(state: State, tx: Tx, id: Str, wanted: WantedCorrection) -> Carcass {
  // A server that refused everything would keep `State.rules`, so this says what's accepted.
  spec values = wanted.values.value
  claim succeeds == can_take(state, tx, id, values)
  claim if succeeds and state.carcasses.row(id) is some(saved) {
    values.turn(saved, result)
      and if values.turn(saved, saved) {
        result == saved
      } else {
        result.corrections.size == saved.corrections.size + 1
          and result.corrections.last()?.reason == wanted.reason
      }
  }

  earlier = error.found(state.carcasses.get(id))
  var later = wanted.values.value.applied_to(earlier)
  check_date(later, "the day after entry, in UTC")
  check_not_void(earlier)
  was = correction.replaced(earlier, later)
  if was.is_empty() { return earlier }

  if was.kg is not none or was.cost is not none {
    // A breakdown never changes, and its pieces have to add up to its carcass.
    if state.breakdown_of(id) is not none {
      fail error.conflict(
        "void this carcass's breakdown before you correct its weight or cost",
        code: "already_cut",
      )
    }

    access.check_may_void_or_change_figures(tx, state.had_big_loss(id))
  }

  later.corrections.push(Correction { stamp: stamp.of(tx), reason: wanted.reason, was })
  later
}

fn correct(caller: Staff<Text>, request: Request, id: Str, wanted: WantedCorrection) -> Response {
  database.write(request, caller, (state, tx) => {
    access.check_manager(tx)
    carcass = corrected(state, tx, id, wanted)
    state.carcasses.put(id, carcass)
    http.json_of(200, view(state, id, carcass))
  })
}

fn void(caller: Staff<Text>, request: Request, id: Str, why: VoidRequest) -> Response {
  database.write(request, caller, (state, tx) => {
    access.check_manager(tx)
    var carcass = find_uncut(state, id)
    access.check_may_void_or_change_figures(tx, state.had_big_loss(id))
    carcass.voided = Voiding { stamp: stamp.of(tx), reason: why.reason }
    state.carcasses.put(id, carcass)
    http.json_of(200, view(state, id, carcass))
  })
}
