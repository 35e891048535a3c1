# What the scripts in this folder share. Each runs the built program, $PROGRAM, in an empty folder.

recordings='recording v = "v.wav" 20s recording t = "t.wav" 3min recording m = "m.wav" 1000h
recording voix = "voix.wav" 1:40 recording tapis = "tapis.wav" 30s'

fail() { echo "$1"; exit 1; }

# repeat COUNT LINE prints the line COUNT times, with its number for the first %d, and the number
# before for any others. Write %% for a percent sign.
repeat() { seq "$1" | awk -v text="$2" '{ printf text "\n", $1, $1 - 1, $1 - 1 }'; }

# expect_exit CODE COMMAND... runs the command, and saves what it prints in the files out and err.
expect_exit() {
  expected_code=$1
  shift
  code=0
  "$@" > out 2> err || code=$?
  [ "$code" = "$expected_code" ] ||
    fail "$*: expected exit code $expected_code, but got $code: $(cat err)"
}

# Compiles the recordings and standard input.
compile() { { echo "$recordings"; cat; } | "$PROGRAM"; }

# expect_text FILE TEXT
expect_text() { grep -qF -- "$2" "$1" || fail "expected '$2' in $1, but got: $(cat "$1")"; }

# expect_rows COUNT PATTERN checks how many lines of the file out match.
expect_rows() {
  count=$(grep -c "$2" out || true)
  [ "$count" = "$1" ] || fail "expected $1 rows like '$2', but got $count"
}

expect_excerpts() { expect_rows "$1" '\.wav$'; }
expect_curves() { expect_rows "$1" "× $2"; }
