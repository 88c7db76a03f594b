#!/bin/sh
# Tests the output and exit codes of the built program, $PROGRAM. It runs in an empty folder.
set -eu

# Runs a command, saves what it prints in the files out and err, and checks its exit code.
expect_exit() {
  expected_code=$1
  shift
  code=0
  "$@" > out 2> err || code=$?
  if [ "$code" != "$expected_code" ]; then
    echo "$*: expected exit code $expected_code, but got $code: $(cat err)"
    exit 1
  fi
}

expect_text() {
  grep -qF -- "$2" "$1" || { echo "expected '$2' in $1, but got: $(cat "$1")"; exit 1; }
}

cp -R "$(dirname "$0")/../example" records

# With no --today, the date is the computer's, in its own time zone.
export TZ=AAA-14
before=$(date +%F)
expect_exit 0 "$PROGRAM" records
grep -qF "Steps reached by $before" out || expect_text out "Steps reached by $(date +%F)"
expect_text out 'Ana         2     22.00  2026-02-10'

# README.md's way to move hours keeps those that the new category already had.
cp -R records moved
echo 'Ben,2026-02-03,blueprint reading,4' >> moved/timesheets.csv
echo 'Ben,2026-02-03,wiring,0,2026-03-20' >> moved/corrections.csv
echo 'Ben,2026-02-03,blueprint reading,8,2026-03-20' >> moved/corrections.csv
expect_exit 0 "$PROGRAM" moved --today 2026-04-03
expect_text out 'Ben         1,196.00    1,080.00            32.00   84.00'

# README.md's new table was settled late, so the difference on work already paid is owed.
cp -R records dated
cat > dated/wage_table.csv <<END
effective,step,rate,work_hours,class_hours,months
2025-06-01,1,20.00,0,0,0
2025-06-01,2,22.00,40,6,1
2025-06-01,3,25.00,80,12,4
2026-02-16,1,21.00,0,0,0
2026-02-16,2,23.50,48,6,1
2026-02-16,3,26.00,88,12,4
END
expect_exit 0 "$PROGRAM" dated --today 2026-04-03
expect_text out 'Ana         2     22.00  23.50  2026-02-16'
expect_text out 'Ana         1,888.00    1,792.00             0.00   96.00'

# Dated on their start, that table would be Ana's and Ben's requirements, and put off Ben's raise.
cp -R dated late
sed s/2026-02-16/2026-01-05/ dated/wage_table.csv > late/wage_table.csv
expect_exit 0 "$PROGRAM" late --today 2026-04-03
expect_text out 'Ben         2     23.50  2026-02-17'

# README.md's apprentice who was hired above scale wasn't overpaid.
cp -R records hired
cat > hired/apprentices.csv <<END
apprentice,start,starting_rate
Ana,2026-01-05,
Ben,2026-01-05,
Cy,2026-02-02,22.00
END
expect_exit 0 "$PROGRAM" hired --today 2026-04-03
expect_text out 'Cy            352.00      352.00             0.00   0.00      0.00'

# A report that couldn't be written mustn't look like a success.
if [ -w /dev/full ]; then
  expect_exit 3 sh -c '"$PROGRAM" records > /dev/full'
  expect_text err 'output was lost'
fi

# No file is optional, or back pay that was issued could be owed again.
mv records/back_pay.csv records/backpay.csv
expect_exit 2 "$PROGRAM" records
expect_text err 'back_pay.csv: no such file or folder'
test ! -s out

expect_exit 0 "$PROGRAM" --help
expect_text out usage
