# What the scripts share. Each starts in an empty folder, with the built program in $PROGRAM.
set -eu
TEST=$(dirname "$0")
export TEST

mailroom() { "$PROGRAM" "$@"; }

# Shell lines for mailroom to run. The first two are for new_job, and the others for new_demo_job.
renderer='sh "$TEST/children/renderer.sh"'
printer='sh "$TEST/children/printer.sh"'
demo_renderer='"$PROGRAM" demo-renderer'
demo_printer='"$PROGRAM" demo-printer paper'

# expect_exit CODE COMMAND... leaves what the command wrote in the files out and err.
expect_exit() {
  expected=$1
  shift
  code=0
  "$@" < /dev/null > out 2> err || code=$?
  [ "$code" = "$expected" ] || { echo "$*: exit code $code, not $expected: $(cat err)"; exit 1; }
}

# check CODE COMMAND... also expects the output that's on its standard input.
check() {
  expect_exit "$@"
  diff - out
}

# new_job PAGES... has a household for each argument, from H1 on. Its one customer's name is that
# page count.
new_job() {
  echo account,name,household,address,zip > customers.csv
  n=0
  for pages; do
    n=$((n + 1))
    echo "A$n,$pages,H$n,$n Elm St,0210$n" >> customers.csv
  done
  replace_job
}

# new_demo_job HOUSEHOLDS has made-up customers, for the demo renderer.
new_demo_job() {
  mailroom demo-customers --households "$1" > customers.csv
  replace_job
}

replace_job() {
  rm -rf job paper
  check 0 mailroom new job customers.csv < /dev/null
}

# print RENDERER LETTER_PRINTER OTHER_PRINTER [OPTION...] has the last one print flats and parcels.
print() {
  render=$1 letter=$2 other=$3
  shift 3
  mailroom print job --renderer "$render" --letter "$letter" --flat "$other" --parcel "$other" "$@"
}

# Compares a demo job's reports with the demo printer's paper.
audit() { python3 "$TEST/audit.py" customers.csv job paper 500; }

# start_case FUNCTION ARGUMENT... runs it beside the other cases, in a folder of its own. Whatever
# it prints is a problem.
start_case() {
  folder=$(echo "$*" | tr ' ' -)
  mkdir "$folder"
  { cd "$folder"; "$@"; : > finished; } >> problems &
}

# expect_cases_passed COUNT waits for them. One that ended early may have printed nothing.
expect_cases_passed() {
  wait
  diff /dev/null problems
  [ "$(ls ./*/finished | wc -l)" = "$1" ]
}
