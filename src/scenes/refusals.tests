// Requests that are refused, and store nothing.
import multipart
import server/scenarios { anonymous }
import ../main
import ../samples { desk, example, rig, with_step }
import ./helpers { form_with, send_form, stored_revisions, upload, with_server }

with scenarios

test "an unknown plan or revision gets a page that says so" {
  with_server(() => {
    first = upload("/plans", example).header("location")
    unknown = each("/plans/none/revisions/1", "{first}0", "{first}x")
    reply = anonymous().get(unknown + each("", "/mend", "/mended.json"))
    expect reply.status() == 404 and reply.contains("<h1>Error 404</h1>")
  })
}

test "a revision of an unknown plan is refused" {
  with_server(() => {
    expect upload("/plans/none/revisions", example).status() == 404
    expect anonymous().get("/plans/none").status() == 404
    expect stored_revisions() == 0
  })
}

test "a revision of an unknown plan is judged by its file first" {
  with_server(() => {
    (file, status) = each(
      (desk, 404),
      (desk.replace(`"parent": "desk"`, `"parent": "shelf"`), 422),
      (desk.pad_end(1_000_001), 413),
    )

    expect upload("/plans/none/revisions", file).status() == status
    expect stored_revisions() == 0
  })
}

test "an upload has to hold a text file" {
  with_server(() => {
    expect send_form(anonymous(), "/plans", multipart.encode([:field("note", "no file")])).status()
      == 400
    expect upload("/plans", [0xff, 0xfe]).status() == 422
    expect stored_revisions() == 0
  })
}

test "a file that isn't a plan is refused with the reason, and isn't stored" {
  with_server(() => {
    reply = upload("/plans", example.replace("9001", "-1"))
    expect reply.status() == 422 and reply.contains(`Line 11: "parts[2].cable_mm"`)
    expect stored_revisions() == 0
  })
}

test "a plan that isn't a tree is refused with the reason, and isn't stored" {
  with_server(() => {
    reply = upload("/plans", example.replace(`"port": 3`, `"port": 2`))
    expect reply.status() == 422 and reply.contains("both plugged into port 2 of “desk”")
    expect stored_revisions() == 0
  })
}

test "a parent's name has to match in case" {
  with_server(() => {
    reply = upload("/plans", desk.replace(`"parent": "desk"`, `"parent": "Desk"`))
    expect reply.status() == 422 and reply.contains("Its parent “Desk” is missing")
    expect stored_revisions() == 0
  })
}

test "a name's limit counts bytes" {
  with_server(() => {
    expect upload("/plans", desk.replace("camera", "é".repeat(33))).status() == 422
    expect stored_revisions() == 0
    expect upload("/plans", desk.replace("camera", "é".repeat(32))).status() == 303
    expect stored_revisions() == 1
  })
}

test "a number that's out of range is refused with its field's name, and isn't stored" {
  with_server(() => {
    for (field, good, bad) in [
      ("cable_ps_per_m", 5_200, 0),
      ("cable_ps_per_m", 5_200, 1_000_001),
      ("delay_ps", 20_000, -1),
      ("delay_ps", 20_000, 1_000_000_000_001),
      ("ports", 4, 0),
      ("budget_ps", 70_000, -1),
      ("tier_limit", 2, -1),
    ] {
      reply = upload("/plans", desk.replace("\"{field}\": {good}", "\"{field}\": {bad}"))
      expect reply.status() == 422 and reply.contains(".{field}")
    }

    expect stored_revisions() == 0
  })
}

test "a minimum that doesn't fit its cable is refused with the part's name, and isn't stored" {
  with_server(() => {
    for minimum in ["501", "-1", "2.5"] {
      reply = upload("/plans", rig([("hub", minimum)]))
      expect reply.status() == 422 and reply.contains("the part “hub”")
    }

    expect stored_revisions() == 0
    expect upload("/plans", rig([("hub", "500")])).status() == 303
  })
}

test "a step that's out of range or isn't a whole number is refused, and isn't stored" {
  with_server(() => {
    for step in ["0", "-1", "2.5", "null", "1000000001"] {
      reply = upload("/plans", with_step(rig(), step))
      expect reply.status() == 422 and reply.contains("cable_step_mm")
    }

    expect stored_revisions() == 0
    expect upload("/plans", with_step(rig(), "1000000000")).status() == 303
  })
}

test "another site's form can't upload a plan" {
  with_server(() => {
    forged = anonymous().with_header("sec-fetch-site", "cross-site")
    expect send_form(forged, "/plans", form_with(example)).status() == 403
  })
}

test "HOSTS keeps a page on another local machine from uploading" {
  (hosts, origin, status) = each(
    ("192.168.1.5", "http://192.168.1.5:8080", 303),
    ("192.168.1.5", "http://wiki", 403),
    ("192.168.1.5", "http://192.168.1.9:3000", 403),
    // README.md warns of these.
    ("192.168.1.5", "http://192.168.1.5:3000", 303),
    ("", "http://wiki", 303),
    ("", "http://192.168.1.9:3000", 303),
  )

  scenarios.run(main.main, settings: if hosts == "" { [] } else { ["HOSTS={hosts}"] }, () => {
    browser = anonymous().with_header("host", "192.168.1.5:8080").with_header("origin", origin)
    expect send_form(browser, "/plans", form_with(desk)).status() == status
    expect stored_revisions() == if status == 303 { 1 } else { 0 }
  })
}
