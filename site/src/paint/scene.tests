import ../rules/fixtures { box, place }
import ../rules/morning { Ice }
import ../rules/wind { Wind }

test "between ticks, a stone glides with its sheet, and a loose one stays still" {
  pond = Pond { shore: box(-99, -99, 99, 99) }
  stones = [Stone("Agnes", 2, place(0, 0)), Stone("Bea", 2, place(0, 50))]
  ice = Ice { strength: 50, sheets: [box(-10, -10, 10, 10)] }
  var morning = Morning(stones, ice, Wind { heading: :e, force: 5 })
  morning.advance(pond)

  // A quarter of the first step, of 0.4 m, is still to be shown.
  scene = Scene { pond, morning, lead: 0.25, traced: [], strays: [], mood: Mood {}, seconds: 0.0 }
  expect scene.stone_spot(0).x.is_near(0.3, 0.0001) and scene.lag_of(0).x.is_near(-0.1, 0.0001)
  expect scene.stone_spot(1) == Spot { y: 50.0 }
}
