import system { FakeStdout }

test "hydrogen takes five settings" {
  var stdout = FakeStdout.new()
  code = with Console = edit stdout { main() }
  expect code == 0
  expect stdout.out.utf8_lossy().lines() == [
    "setting  weight  runs  terms",
    "ZZZZ     1.7037  9035  ZIII IZII IIZI IIIZ ZZII ZIZI ZIIZ IZZI IZIZ IIZZ",
    "XXYY     0.0453   242  IIII XXYY",
    "XYYX     0.0453   241  XYYX",
    "YXXY     0.0453   241  YXXY",
    "YYXX     0.0453   241  YYXX",
  ]
}
