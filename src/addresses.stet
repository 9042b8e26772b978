// The addresses that pages link to and uploads lead to. src/routes.stet serves them.

pub fn plan(id: Str) -> Href { "/plans/{id}" }

// This is the revision's report. Its mend and its downloads are under it.
pub fn revision(plan_id: Str, number: Int) -> Href { "/plans/{plan_id}/revisions/{number}" }
