import scan

// A mistake in a script. `at` is the byte offset of the text that it's about.
pub data Problem { at: Size, message: Text }

// Writes FILE:LINE:COLUMN: MESSAGE, which editors can jump to.
pub fn Problem.report(self, file_name: Str, script: Str) -> Text {
  position = scan.position(script, @at)
  "{file_name}:{position.line}:{position.column}: {@message}"
}

test "a column counts characters" {
  expect Problem { at: 8, message: "no" }.report("f", "a\nété b") == "f:2:5: no"
}
