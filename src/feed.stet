// The route that sends keys the publication that's being served.
import error
import time { Timestamp }
import server/http { Request, Response, SignedIn }
import server/verbs { Verbs }
import ./access
import ./catalog { Name }
import ./records { Publication }
import ./serving { is_served }
import ./state { State, database }

pub fn add_routes(edit router: http.Router<Text>) { router.read("GET /feed/:product", show) }

fn show(caller: SignedIn<Text>, request: Request, product: Name) -> Response {
  key = access.own_key(caller)
  publication = database.read(request, state => fetch(state, key, product))

  // The tag is weak, since a reissue of the same version has another time.
  current = http.Version { tag: serving.tag_of(publication), weak: true }
  condition = request.check_preconditions(current)
  if condition is not :full { return condition.empty_response(current) }
  http.json_of(200, publication).header("etag", current.etag())
}

pub fn fetch(state: State, key: Str, product: Name) -> Publication {
  // Every registered key gets the current severe weather warning, whatever its standing.
  claim every at: Moment {
    if state.keys.row(key) is not none
        and state.products.row(product)?.kind == some(:severe_warning)
        and is_served(state, product, at) {
      succeeds
        and result.at == Timestamp.of(at)
        and state.publications.row((product, at)) == some(result.version)
        and result.content == state.contents.row((product, result.version))
    }
  }

  access.check_may_fetch(state, key, product)
  at = serving.current(state, product)?.at
    else fail error.not_found("Nothing has been published yet.")
  version = serving.version_at(state, product, at)
  Publication {
    product,
    at: Timestamp.of(at),
    version,
    content: state.contents.get((product, version)),
  }
}
