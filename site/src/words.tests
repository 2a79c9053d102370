import ./rules/fixtures { box, place }
import ./rules/morning { Ice }
import ./rules/pond { Pond }
import ./rules/wind { Wind }

fn dawn(force: Int) -> Morning {
  stones = [
    Stone("Agnes", 2, place(0, -5)),
    Stone("Bea", 2, place(5, -5)),
    Stone("June", 14, place(0, 50)),
    Stone("Karen", 10, place(0, 0)),
  ]
  Morning(
    stones,
    Ice { strength: 50, sheets: [box(-10, -10, 10, 10)] },
    Wind { heading: :e, force },
  )
}

fn report_within(east_shore: Int, force: Int) -> Text {
  var morning = dawn(force)
  morning.finish(Pond { shore: box(-99, -99, east_shore, 99) })
  report(dawn(force).stones, morning)
}

expect [0, 1, 22, 50].map(tick => clock(tick)) == ["7:00", "7:06", "9:12", "12:00"]
expect listed(["A", "B", "C"]) == "A, B and C"

test "a report counts the stones that moved, and names what stopped any" {
  expect report_within(99, 2) == "3 of the 4 stones moved."
  expect report_within(20, 4)
    == "3 of the 4 stones moved. The ice split around Karen at 9:12. Agnes and Bea ran aground."
  expect report_within(10, 2) == "None of the 4 stones moved. Agnes, Bea and Karen ran aground."
}

test "a forecast gives the load on a stone, and when it'll be too much" {
  expect ice_forecast(dawn(1))
    == "The ice holds 3 of 4 stones. Its strength falls from 50 to 26 by noon."
  expect load_forecast(dawn(2), 3) == "10 kg × 2 = 20, the ice can bear it"
  expect load_forecast(dawn(4), 3) == "10 kg × 4 = 40, too much at 9:12"
  expect load_forecast(dawn(4), 2) == "14 kg × 4 = 56, in open water"
}
