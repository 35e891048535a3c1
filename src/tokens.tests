fn texts(script: Str) -> Text { split(script).map(token => token.text).join("|") }

test "each kind of token" {
  expect split(`été = "a\b #1.wav" 3:12.5 # note`) == [
    Token { kind: :word, text: "été", at: 0 },
    Token { kind: :symbol, text: "=", at: 6 },
    Token { kind: :quoted, text: `a\b #1.wav`, at: 8 },
    Token { kind: :number, text: "3:12.5", at: 21 },
    Token { kind: :end, text: "", at: 34 },
  ]
}

test "French typing" {
  expect texts("1,5s, 2s,b") == "1,5s|,|2s|,|b|"
  expect texts("25\u{202f}%\u{a0}a\r\n") == "25|%|a|"
  expect texts("e\u{301}dito-2") == "\u{e9}dito-2|"
}

test "what isn't a token is refused" {
  expect split("a \"b\n\"") fails Problem { at: 2, message: "this quote is never closed", .. }
  expect split("a «") fails Problem { at: 2, message: "unexpected character `«`", .. }
  expect split("\u{7}") fails Problem { at: 0, message: "unexpected character U+0007", .. }
}
