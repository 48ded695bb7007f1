import ./desktop { Desktop, GivenWindow, Screen }
import ./plan
import ./prepared
import ./search

const area = Rect(0, 0, 9, 9)

test "an empty screen is reported in both forms" {
  plans = plan.for_desktop(Desktop { screens: [Screen { name: "lid", usable: area }], windows: [] })
  expect as_text(plans) == "Screen lid, 9x9 at 0,0: no windows\n"
  expect as_json(plans).contains(`"splits":{"shown":[],"minimized":[],`)
}

test "a name can't control the terminal" {
  name = "a\u{1b}[2J"
  text = as_text(plan.for_desktop(Desktop {
    screens: [Screen { name, usable: area }],
    windows: [GivenWindow { name, frame: area, min_width: 10 }],
  }))

  expect not text.has(0x1b)
  expect text.ends_with("Minimized a\u{fffd}[2J: its minimum size is larger than the screen.\n")
}

test "a search that gave up is reported in both forms" {
  windows = ["a", "b", "c", "d", "e"].map(name => GivenWindow {
    name,
    frame: area,
    min_width: 4,
    min_height: 4,
  })

  plans = [
    ScreenPlan {
      name: "lid",
      splits: search.arrange(area, prepared.from_given(windows), steps: 100),
      grid: List.filled(5, area),
    },
  ]
  expect as_text(plans).ends_with("\n\nMinimized e: the search gave up before it found room.\n")
  expect as_json(plans).contains(`"minimized":[{"name":"e","reason":"not_found"}]`)
}

test "the name of a window that was gained can't control the terminal" {
  windows: List<GivenWindow> = [
    GivenWindow { name: "a", frame: area, min_width: 9 },
    GivenWindow { name: "b\u{1b}[2J", frame: Rect(9, 0, 9, 9) },
  ]
  desktop = Desktop { screens: [Screen { name: "lid", usable: area }], windows }
  expect as_text(plan.for_desktop(desktop, may_wrap: true))
    .ends_with("\n\nWrapped to show b\u{fffd}[2J.\n")
}
