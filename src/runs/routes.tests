// Which layouts the routes and the forbidden areas allow, and how far the search goes.
import server/scenarios { CommandResult }
import ../main { check_case, run_changed, with_tool }

test "forbidden areas that cut every circuit leave no layout" with scenarios {
  with_tool(() => {
    expect run_changed(`"from": [3, 0], "to": [5, 1]`, `"from": [0, 1], "to": [18, 11]`)
      == CommandResult {
        exit_code: 1,
        stdout: "No layout: the routes make no closed circuit that avoids the forbidden areas.\n",
      }
  })
}

test "a door that cuts the only route leaves no layout" with scenarios {
  check_case("door_cuts_route", exit_code: 1)
}

test "a doorsill that's too shallow for the map is drawn over the wire" with scenarios {
  check_case("doorsill")
}

test "two rings that meet at a corner are laid as a figure-eight" with scenarios {
  check_case("corner_rings", "--all-seats")
}

test "permitting a fine grid as well doesn't lose the loop around the hall" with scenarios {
  with_tool(() => {
    var routes: Text = `"routes": [`
    for quarters in 1..72 {
      at = F64(quarters) / 4.0
      routes += "[[{at}, 0], [{at}, 12]],"
      if at < 12.0 { routes += "[[0, {at}], [18, {at}]]," }
    }

    // Without the grid, 43 of the 44 seats are good.
    printed = run_changed(`"routes": [`, routes).stdout
    counts = printed.lines()[5]
    expect counts.contains(" 43 good") or counts.contains(" 44 good")
  })
}

// The hall is 30 by 20 m, with a route every meter each way.
test "a search that's cut short says so, and has the rectangle around the seats" with scenarios {
  set_time_limit(120s)
  check_case("cut_short")
}
