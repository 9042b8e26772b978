// Uploads that meet other uploads, retries, crashes and a failing disk.
import tasks
import server/scenarios { anonymous, power_loss, set_disk_fault, start, wait }
import ../samples { example }
import ./helpers { form_with, listed, send_form, start_plan, stored_revisions, upload, with_server }

with scenarios

test "revisions that arrive together are all kept, each under its own number" {
  with_server(() => {
    address = start_plan()
    files = List.filled_by(3, i => example.replace("Test bench", "Bench {i}"))
    replies =
      simulate(only: [], () => tasks.map_index(3, i => upload("{address}/revisions", files[i])))
    for i, reply in replies {
      expect anonymous().get("{reply.header("location")}/plan.json").body == files[i]
    }
  })
}

test "whatever fails, no revision is lost, and a retry doesn't store one twice" {
  set_time_limit(120s)
  with_server(() => {
    address = start_plan()
    revised = example.replace("9001", "900")
    client = anonymous().with_header("idempotency-key", "key")
    form = form_with(revised)
    first_try = simulate(() => send_form(client, "{address}/revisions", form))
    is_shown_at_once = anonymous().get("{address}/revisions/2").status() == 200
    if first_try.end is :status(303) { expect is_shown_at_once }

    wait(1m)  // An upload that got a 500 may still be on its way to the disk.
    was_stored = anonymous().get("{address}/revisions/2").status() == 200
    if is_shown_at_once { expect was_stored }

    // The library doesn't keep a redirect for a repeat, and says that it's already done instead.
    expect send_form(client, "{address}/revisions", form).status()
      == if was_stored { 409 } else { 303 }
    expect anonymous().get("{address}/revisions/1/plan.json").body == example
    expect anonymous().get("{address}/revisions/2/plan.json").body == revised
    expect anonymous().get("{address}/revisions/3").status() == 404
  })
}

test "a retry that comes while the first try is still being saved doesn't store it twice" {
  with_server(() => {
    address = start_plan()
    revised = example.replace("9001", "900")
    client = anonymous().with_header("idempotency-key", "key")
    form = form_with(revised)
    first_try = simulate(
      replay: "task_panic(Disk.sync_yielding, 1), cancel(Disk.sync_yielding, 2)",
      () => send_form(client, "{address}/revisions", form),
    )

    expect first_try.status() == 500 and anonymous().get("{address}/revisions/2").status() == 404
    expect send_form(client, "{address}/revisions", form).status() == 409
    power_loss()
    start([])
    expect anonymous().get("{address}/revisions/2/plan.json").body == revised
    expect anonymous().get("{address}/revisions/3").status() == 404
  })
}

test "an idempotency key refuses any other upload for a day, and is then free" {
  with_server(() => {
    client = anonymous().with_header("idempotency-key", "key")
    expect send_form(client, "/plans", form_with(example)).status() == 303

    form = form_with(each(example, example.replace("9001", "900")))
    wait(23h, jumps: 2)
    expect send_form(client, "/plans", form).status() == 409
    wait(2h, jumps: 2)
    expect send_form(client, "/plans", form).status() == 303
    expect stored_revisions() == 2
  })
}

test "a full disk refuses an upload with 507, and loses nothing" {
  with_server(() => {
    address = start_plan()
    set_disk_fault(:full)
    reply = upload(each("/plans", "{address}/revisions"), example.replace("9001", "1"))
    expect reply.status() == 507 and reply.contains("<h1>Error 507</h1>")
    expect anonymous().get("{address}/revisions/1").status() == 200

    set_disk_fault(:ok)
    if each(false, true) {
      power_loss()
      start([])
    }

    expect listed(anonymous().get("/")).size == 1 and listed(anonymous().get(address)).size == 1
    expect upload("{address}/revisions", example).header("location") == "{address}/revisions/2"
    expect anonymous().get("{address}/revisions/2/plan.json").body == example
  })
}
