import ./prepared

const lid = `{"name":"lid","usable":{"x":0,"y":0,"width":100,"height":50}}`
const mail = `{"name":"mail","frame":{"x":-5,"y":0,"width":10,"height":20}}`

fn input(screens: [Str], windows: [Str]) -> Text {
  "\{\"screens\":[{screens.join(",")}],\"windows\":[{windows.join(",")}]}"
}

test "a window needs only a name and a frame" {
  given = parse(input([lid], [mail])).windows
  expect given == [GivenWindow { name: "mail", frame: Rect(-5, 0, 10, 20) }]
  window = prepared.from_given(given)[0]
  expect (window.min_width, window.min_height, window.priority) == (1, 1, 0)
}

test "either minimum is read as given, as left out if it's 0, or else is refused by name" (
  pixels: Int,
) {
  field = each("min_width", "min_height")
  given = input([lid], [mail.replace(`"mail"`, "\"mail\",\"{field}\":{pixels}")])
  if pixels == 0 {
    expect parse(given) == parse(input([lid], [mail]))
  } else if 0 < pixels <= max_coordinate {
    window = prepared.from_given(parse(given).windows)[0]
    expect (window.min_width, window.min_height)
      == if field == "min_width" { (pixels, 1) } else { (1, pixels) }
  } else {
    _ = parse(given) catch json.Error(e) {
      expect e.path == "windows[0].{field}"
      return
    }

    panic("it has to be refused")
  }
}

test "names have to differ, and there has to be a screen" {
  expect parse(input([], [mail])) fails Problem.no_screens
  expect parse(input([lid, lid], [])) fails Problem.repeated_screen("lid")
  expect parse(input([lid], [mail, mail])) fails Problem.repeated_window("mail")
}

test "screens may touch, but not overlap" {
  other = lid.replace("lid", "desk")
  expect parse(input([lid, other.replace(`"x":0`, `"x":100`)], [])).screens.size == 2
  expect parse(
    input([lid, other.replace(`"x":0`, `"x":99`)], [])
  ) fails Problem.overlapping_screens("lid", "desk")
}

test "a number out of range or a misspelled field is refused" {
  (good, bad) = each(
    (`"width":10`, `"width":0`),
    (`"height":20`, `"height":-1`),
    (`"x":-5`, `"x":2147483640`),
    (`"x":-5`, `"x":-2147483648`),
    (`"mail"`, `"mail","min_width":-1`),
    (`"mail"`, `"mail","minwidth":9`),
    (`"mail"`, `"mail","overhang":1`),
  )
  expect parse(input([lid], [mail.replace(good, bad)])) fails json.Error { .. }
}

test "damaged input is read or refused, without a panic" (position: u16, byte: u8) {
  var bytes = input([lid], [mail]).into_bytes()
  bytes[Int(position) % bytes.size] = byte
  _ = parse(bytes) catch _ {}
}
