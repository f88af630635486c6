// Refusals that several routes share.
import error
import server/http { Request }

pub fn bad_field(field: Str, take reason: error.Sentence) -> error.Error {
  error.with_field(error.bad_request(reason), field)
}

// The library ignores a parameter that it doesn't know. In a question about allergens, a typo would
// then get the answer to another question, such as the whole menu, or a label without its swap.
pub fn refuse_other_parameters(request: Request, names: [Str]) {
  query = request.target().cut('?').1 else return
  for pair in query.split('&') {
    if not pair.is_empty() and not names.any(name => pair.starts_with("{name}=")) {
      fail error.bad_request("That isn't one of this route's parameters.")
    }
  }
}
