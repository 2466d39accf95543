#!/bin/sh
# Runs the built program, $PROGRAM, on the examples. It starts in an empty folder.
set -eu
cp "$(dirname "$0")"/../examples/* .

# Runs the program, saves what it prints in the files out and err, and checks its exit code.
expect_exit() {
  expected_code=$1
  shift
  code=0
  "$PROGRAM" "$@" > out 2> err || code=$?
  if [ "$code" != "$expected_code" ]; then
    echo "$*: expected exit code $expected_code, but got $code: $(cat err)"
    exit 1
  fi
}

expect_text() {
  grep -qF -- "$2" "$1" || { echo "expected '$2' in $1, but got: $(cat "$1")"; exit 1; }
}

expect_exit 1 students.csv results.csv msc-*.json --out papers --date 2026-10-15
expect_text out '4100101 Ayşe Müller: graduates with'
expect_text out '4100303 Chiara Rossi: no certificate'

expect_text papers/4100101/certificate-de.html 'sehr gut (1,4)'
test ! -e papers/4100303/certificate-de.html

expect_exit 3 students.csv results.csv msc-*.json --out papers --date 2026-10-15
expect_text err 'already there'

# The office's shared folder is refused even though it's empty. A new folder inside it has its group.
mkdir shared
chgrp "$(id -G | tr ' ' '\n' | tail -n 1)" shared
chmod 2770 shared
before=$(stat -c '%i %a %u %g %y %z' shared)
expect_exit 3 students.csv results.csv msc-*.json --out shared --date 2026-10-15
expect_text err 'shared/2026-10-15'
test "$(stat -c '%i %a %u %g %y %z' shared)" = "$before"
expect_exit 3 students.csv results.csv msc-*.json --out . --date 2026-10-15
expect_text err 'such as ./2026-10-15'
expect_exit 1 students.csv results.csv msc-*.json --out shared/2026-10-15 --date 2026-10-15
test "$(stat -c %g shared/2026-10-15/4100101/calculation.html)" = "$(stat -c %g shared)"

expect_exit 1 ds-students.csv ds-results.csv ds-2025.json --date 2026-10-15
expect_text out '  Minor: Physics'
expect_text out '  No placement meets: One database module.'

# Without --date, the papers have today's date.
expect_exit 0 students.csv results.csv msc-*.json --out today --student 4100101
expect_text today/4100101/certificate-en.html "$(date +%Y)</p>"

# A list that's lost on a full disk mustn't pass for the usual run, in which some don't graduate.
code=0
"$PROGRAM" students.csv results.csv msc-*.json --date 2026-10-15 > /dev/full 2> err || code=$?
test "$code" = 3 || { echo "expected exit code 3 for lost output, but got $code"; exit 1; }
expect_text err "couldn't print"

# A reader that has gone, as after `| head`, isn't worth a message.
python3 - <<'END'
import os, subprocess
reader, writer = os.pipe()
os.close(reader)
command = [os.environ["PROGRAM"], "students.csv", "results.csv", "msc-2019.json", "msc-2024.json"]
run = subprocess.run(command + ["--date", "2026-10-15"], stdout=writer, stderr=subprocess.PIPE)
assert (run.returncode, run.stderr) == (141, b""), run
END

expect_exit 2 students.csv missing.csv msc-*.json
expect_text err 'no such file or folder'

expect_exit 0 --help
expect_text out usage
