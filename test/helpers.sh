# What the scripts in this folder share. Each runs the built program, $PROGRAM, in an empty folder.
set -eu

# How long `expect_prompt` waits. A script may set its own.
seconds=30

# numbered TEXT COUNT [FIRST [STEP]]
# Prints TEXT that many times, with a number for each #. The numbers are 0, 1, 2 and so on, unless
# FIRST and STEP say otherwise.
numbered() {
  awk -v text="$1" -v count="$2" -v first="${3:-0}" -v step="${4:-1}" 'BEGIN {
    size = split(text, pieces, "#")
    for (i = 0; i < count; i++) {
      line = pieces[1]
      for (at = 2; at <= size; at++) line = line (first + i * step) pieces[at]
      print line
    }
  }'
}

# expect_prompt LABEL COUNT [VERDICTS [WARNINGS]]
# Checks the descriptions on standard input, and expects this closing count in good time, with the
# exit code that goes with it. It saves the verdicts in the file VERDICTS. There have to be no
# warnings, or else just those in the file WARNINGS.
expect_prompt() {
  cat > in
  { cat "${4:-/dev/null}"; echo "overlay-check: $2"; } > expected
  case $2 in
    *', 0 conflicts') expected_code=0 ;;
    *) expected_code=1 ;;
  esac

  code=0
  timeout "$seconds" "$PROGRAM" in > "${3:-/dev/null}" 2> err || code=$?
  if [ "$code" != "$expected_code" ] || ! cmp -s expected err; then
    echo "$1: expected $2 within $seconds s, but got exit code $code: $(tail -n 3 err)"
    exit 1
  fi
}
