import scan

// A mistake in a script. `at` is the byte offset of the text that it's about. A flexible segment
// may only be wrong at one length, so `used_at` says which use of it failed.
pub data Problem { at: Size, message: Text, used_at: Size? = none }

// Writes FILE:LINE:COLUMN: MESSAGE, which editors can jump to.
pub fn Problem.report(self, file_name: Str, script: Str) -> Text {
  position = scan.position(script, @at)
  var report = "{file_name}:{position.line}:{position.column}: {@message}"
  if @used_at is some(at) {
    report += " (as used on line {scan.position(script, at).line})"
  }

  report
}

test "a column counts characters" {
  expect Problem { at: 8, message: "no" }.report("f", "a\nété b") == "f:2:5: no"
}
