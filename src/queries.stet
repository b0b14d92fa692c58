// An `http.Query` ignores parameters that it doesn't know. This is for routes where a misspelled or
// misplaced one would then get a wrong answer that looks right.
import error
import url
import server/http

pub trait KnownParameters { const names: List<Str> }

// A handler's input that refuses any parameter but N's. Put it before the query and the body, so
// that the refusal names the stray parameter, and not one that's missing.
pub type Only<N: KnownParameters> {}

pub Only<N: KnownParameters> is http.Input {
  source = :request
  fn read(request: http.Request, _name: Str) -> Only<N> {
    (_, query) = request.target().cut('?')
    for sent in url.parse_query(query else "") {
      if not N.names.has(sent.name) {
        refusal = error.bad_request("isn't a known query parameter", code: "unknown_name")
        fail error.with_field(refusal, sent.name)
      }
    }

    Only {}
  }
}
