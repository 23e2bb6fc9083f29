import ./helpers { loss_table, plan_of }

// Returns the rows whose keys begin with any of the prefixes, one to a line.
fn shown(lines: Str, prefixes: [Str]) -> Text {
  rows_of(plan_of(lines), loss_table())
    .filter_map((key, value) => if prefixes.any(p => key.starts_with(p)) {
      "{key} {value}"
    } else {
      none
    })
    .join("\n")
}

test "each part and each connection has a row" {
  lines = """
    tank roof 12.50
    tap sink -1 6 0.5
    pipe drop 20mm 15 roof sink
    branch spare 3 drop 9.25
    bend elbow drop 1
    valve main drop 0
    close main
    close sink
    open sink
    """
  expect shown(lines, ["tank:", "tap:", "pipe:", "junction:", "bend:", "valve:", "on:"]) == """
    tank:roof height=12.5
    tap:sink height=-1 flow=6 need=0.5 open
    pipe:drop size=20mm length=15
    junction:spare height=3
    bend:elbow fitted
    valve:main closed
    on:drop:roof at=0
    on:drop:sink at=15
    on:drop:spare at=9.25
    on:drop:elbow at=1
    on:drop:main at=0
    """
}
