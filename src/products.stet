// The routes for the catalog of products.
import error
import json { Json }
import time { Date, TimeOfDay }
import server/http { Request, Response, SignedIn, Staff }
import server/verbs { Verbs }
import ./catalog { Kind, Name, Product }
import ./changes { changes_between }
import ./queries { WantedDay }
import ./schedule { Schedule }
import ./state { State, database }

pub fn add_routes(edit router: http.Router<Text>) {
  router.read("GET /products", list)
  router.read("GET /products/:product/schedule", show_schedule)
  router.write("PUT /products/:product", put)
}

data ProductView is Json { product: Text, kind: Kind }
data Products is Json { products: List<ProductView> }

fn list(_: SignedIn<Text>, request: Request) -> Products {
  database.read(request, state => Products {
    products: state.products.all()
      .map(row => ProductView { product: row.key(), kind: row.value().kind }),
  })
}

data NewProduct is Json { kind: Kind }

fn put(operator: Staff<Text>, request: Request, product: Name, new: NewProduct) -> Response {
  database.write(request, operator, (state, _) => {
    if state.products.get(product)?.kind == some(:severe_warning) and new.kind != :severe_warning {
      fail error.conflict("A severe weather warning stays open to every key.", code: "always_open")
    }

    state.products.put(product, Product { kind: new.kind })
    state.loads += 1
    http.json_of(200, ProductView { product, kind: new.kind })
  })
}

data ScheduleView is Json {
  product: Text,
  day: Date,
  poll_at: List<TimeOfDay>,
  recheck_at: List<TimeOfDay>,
}

fn show_schedule(
  _: SignedIn<Text>,
  request: Request,
  product: Name,
  wanted: WantedDay,
) -> ScheduleView {
  now = Clock.now()
  day = wanted.day else time.date(now)
  database.read(request, state => {
    kind = error.found(state.products.get(product)).kind
    if kind == :severe_warning {
      fail error.conflict(
        "Poll for severe weather warnings as often as you need.",
        code: "always_open",
      )
    }

    // A later day's would be fitted to too little of its history.
    if day > time.date(now + 24h) {
      fail error.conflict("Schedules go no further than tomorrow.", code: "too_far_ahead")
    }

    found = schedule_of(state, product, kind, day)
    ScheduleView { product, day, poll_at: found.polls, recheck_at: found.rechecks }
  })
}

pub fn schedule_of(state: State, product: Str, kind: Kind, day: Date) -> Schedule {
  start = day.start_of_day()
  schedule.for_day(kind, changes_between(state, product, start - schedule.history, start), start)
}
