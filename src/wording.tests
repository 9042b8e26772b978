import ./report { Report }
import ./samples { hub, plan_of }

fn route_through(hubs: Int) -> Text {
  parts = List.filled_by(hubs, i => hub("{i + 1}", if i == 0 { "root" } else { "{i}" }))
  chain = Report.of(Tree.of(plan_of(parts)))
  route(chain.tree, chain.paths[hubs - 1]).replace(" → ", ">")
}

test "only a route of more than 16 parts is shortened" {
  expect route_through(1) == "root>1"
  expect route_through(16) == "root>1>2>3>4>5>6>7>8>9>10>11>12>13>14>15>16"
  expect route_through(17) == "root>1>2>3>4>5>6>7>8>(1 more)>10>11>12>13>14>15>16>17"
}

test "an element's delay is written exactly" {
  written = [0, 1, 46_805_200, 20_000_000].map(delay_fs => {
    picoseconds(Element { kind: :cable, at: 0, delay_fs })
  })

  expect written.join(" ") == "0 0.001 46805.2 20000"
}
