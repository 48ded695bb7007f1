import ./desktop { Desktop, Screen, Window }
import ./plan

const area = Rect(0, 0, 9, 9)

test "an empty screen is reported in both forms" {
  plans = plan.for_desktop(Desktop { screens: [Screen { name: "lid", usable: area }], windows: [] })
  expect as_text(plans) == "Screen lid, 9x9 at 0,0: no windows\n"
  expect as_json(plans).contains(`"splits":{"shown":[],"minimized":[],`)
}

test "a name can't control the terminal" {
  name = "a\u{1b}[2J"
  text = as_text(plan.for_desktop(Desktop {
    screens: [Screen { name, usable: area }],
    windows: [Window { name, frame: area, min_width: 10 }],
  }))

  expect not text.has(0x1b)
  expect text.ends_with("Minimized a\u{fffd}[2J: its minimum size is larger than the screen.\n")
}
