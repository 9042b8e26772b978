// What each address does. The two that save are in src/uploads.stet.
import error
import server/http { Anyone, Request, Response }
import server/sheets
import server/verbs { Verbs }
import ./layout
import ./list_pages { Entry }
import ./mend { Mend }
import ./mend_page
import ./mended_file
import ./packing
import ./plan_file { Checked }
import ./report_page
import ./report_sheet
import ./state { database }
import ./uploads

pub fn add_routes(edit router: http.Router<()>) {
  router.read("GET /", show_home)
  router.read("GET /plans/:id", show_history)
  router.read("GET /plans/:id/revisions/:number", show_report)
  router.read("GET /plans/:id/revisions/:number/violations.csv", download_violations)
  router.read("GET /plans/:id/revisions/:number/plan.json", download_plan)
  router.read("GET /plans/:id/revisions/:number/mend", show_mend)
  router.read("GET /plans/:id/revisions/:number/mended.json", download_mended)
  router.with(http.Options { max_body: uploads.max_body_bytes }, group => {
    group.write("POST /plans", uploads.add_plan)
    group.write("POST /plans/:id/revisions", uploads.add_revision)
  })
}

const page_size = 50

data Paging is http.Query { from: Text = "" }

fn show_home(_: Anyone, request: Request, paging: Paging) -> Response {
  database.read(request, state => {
    latest = state.plans.all().reversed().page(paging.from, page_size, (id, number) => {
      revision = state.revisions.get((id, number)) else panic("a plan has its latest revision")
      some(Entry { plan_id: id, number, revision })
    })

    layout.respond(200, "Cabling plans", list_pages.home(latest))
  })
}

fn show_history(_: Anyone, request: Request, id: Str, paging: Paging) -> Response {
  database.read(request, state => {
    latest = error.found(state.revisions.get((id, error.found(state.plans.get(id)))))
    revisions = state.revisions.all()
      .under(id)
      .reversed()
      .page(paging.from, page_size, (key, revision) => {
        some(Entry { plan_id: id, number: key.1, revision })
      })

    layout.respond(200, latest.summary.name, list_pages.history(id, revisions))
  })
}

fn show_report(_: Anyone, request: Request, id: Str, number: Int) -> Response {
  with_revision(request, id, number, (_, checked) => report_page.respond(id, number, checked))
}

fn download_violations(_: Anyone, request: Request, id: Str, number: Int) -> Response {
  with_revision(request, id, number, (_, checked) => {
    sheet = report_sheet.violations(checked.report)
    sheets.download("{checked.name} revision {number} violations.csv", sheet)
  })
}

fn download_plan(_: Anyone, request: Request, id: Str, number: Int) -> Response {
  http.download("plan revision {number}.json", stored_file(request, id, number).into_bytes())
}

fn show_mend(_: Anyone, request: Request, id: Str, number: Int) -> Response {
  with_revision(request, id, number, (_, checked) => mend_page.respond(id, number, checked))
}

fn download_mended(_: Anyone, request: Request, id: Str, number: Int) -> Response {
  with_revision(request, id, number, (file, checked) => {
    report = checked.report
    :lengths(lengths) = Mend.of(report) else fail error.new(409, mend_page.no_mend(report.tree.bus))
    mended = mended_file.write(file, report.tree, lengths) catch _ {
      panic("a stored file can be read")
    }

    http.download("plan revision {number} mended.json", mended.into_bytes())
  })
}

// Gives `respond` a revision's file and its report. A large plan is slow to check and to write out,
// so other requests are served meanwhile.
fn with_revision(
  request: Request,
  id: Str,
  number: Int,
  respond: pure fn(Str, Checked) -> Response fails error.Error,
) -> Response {
  file = stored_file(request, id, number)
  request.compute(() => {
    checked = plan_file.check(file) catch _ { panic("a file is only stored if it's a tree") }
    respond(file, checked)
  })
}

fn stored_file(request: Request, id: Str, number: Int) -> Text {
  database.read(request, state => {
    row = error.found(state.files.get((id, number)))
    packing.unpack(row) else panic("a row is only stored if it can be read back")
  })
}
