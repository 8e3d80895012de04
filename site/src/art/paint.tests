const style_sheet: [u8] = embed "../../style.css"

test "the style sheet knows the outline's color, so a sheet to color in has only black lines" {
  for attribute in ["fill", "stroke"] {
    expect style_sheet.contains(".to-color [{attribute}=\"{Ink.outline.color}\"]")
  }
}
