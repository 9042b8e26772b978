// Takes a plan's file from a form, and stores it as a revision or says why not.
import error
import multipart
import server/http { Anyone, Request, Response }
import server/rate
import server/rules
import ./addresses
import ./layout
import ./packing
import ./plan { max_file_bytes }
import ./state { Upload, database }

// The most that an upload may have besides its file. A browser's form needs far less.
const max_form_bytes = 1_000_000
pub const max_body_bytes = max_file_bytes + max_form_bytes

pub type Uploads {}
pub Uploads is http.Limit { rate = rate.Rate { name: "uploads", n: 1_000, per: 1h } }

pub fn add_plan(_: Anyone<Uploads>, request: Request, form: multipart.Form) -> Response {
  store_upload(request, form, plan_id: none)
}

pub fn add_revision(
  _: Anyone<Uploads>,
  request: Request,
  id: Str,
  form: multipart.Form,
) -> Response {
  store_upload(request, form, plan_id: id)
}

// With no `plan_id`, this starts a new plan.
fn store_upload(request: Request, form: multipart.Form, plan_id: Str?) -> Response {
  sent = form.file("plan") else fail error.bad_request("Choose a plan file to upload.")
  if sent.content.size > max_file_bytes {
    fail error.new(413, "A plan file may have at most 1,000,000 bytes.")
  }

  file = sent.content.utf8() else fail error.new(422, "A plan file has to be UTF-8 text.")
  seed = packing.new_seed()
  upload = match request.compute(() => check_upload(file, seed)) {
    :fit(found) => found
    :refused(reason) => return layout.refusal_page(reason)
  }

  database.write(request, rules.no_caller(), (state, tx) => {
    if plan_id is some(known) and not state.plans.has(known) { fail error.not_found() }
    id: Text = plan_id else tx.new_id()
    number = state.add_revision(id, upload, tx.now)
    http.redirect(addresses.revision(id, number))
  })
}

// A refusal is returned as a value because `request.compute` only passes on an `error.Error`. That
// would get the general error page, and would put the names from the file in the log.
type Outcome = fit(Upload) | refused(Text)

fn check_upload(file: Str, seed: u64) -> Outcome {
  :fit(Upload.of(file, seed) catch e { return :refused(e.message) })
}
