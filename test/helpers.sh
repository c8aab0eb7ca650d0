# What the shell scripts here share. Each reads it with `.`, and it isn't run by itself.
project=$(cd "$(dirname "$0")"/.. && pwd)

# Writes a task script, with a line for each argument after its name. A name is only ever given to
# one script, so this fails if the file exists.
write_script() (
  set -C
  name=$1
  shift
  printf '%s\n' "$@" > "$name"
)

# Every test starts with the scripts in suite/, and these.
cp "$project"/suite/*.tasks .
write_script calm.tasks 'task low 1' 'task high 9' 'mutex a' 'lock low a' 'unlock low a'
write_script boost.tasks 'task low 1' 'task high 9' 'mutex a' \
  'lock low a' 'lock high a' 'unlock low a'
write_script order.tasks 'task low 1' 'task high 9' 'mutex outer' 'mutex inner' \
  'lock low outer' 'lock low inner' 'lock high inner' \
  'unlock low outer' 'unlock low inner' 'unlock high inner'
write_script ghost.tasks 'task low 1' 'mutex a' 'lock ghost a'

# Ends the test, and shows the latest run.
fail() {
  echo "$1"
  tail -n 30 command out err
  exit 1
}

# expect_code CODE ARGUMENT...
# Runs the program, and checks its exit code. What it printed is left in the files out and err.
expect_code() {
  expected_code=$1
  shift
  echo "WHERE=${WHERE-} WHAT=${WHAT-} HOW=${HOW-} $*" | cut -c -300 > command
  code=0
  "$PROGRAM" "$@" > out 2> err || code=$?
  [ "$code" = "$expected_code" ] || fail "expected the exit code $expected_code, but got $code"
}

# expect_report CODE ARGUMENT...
# Also checks the whole report against standard input.
expect_report() {
  cat > expected
  expect_code "$@"
  diff expected out || fail 'the report differs'
}

# expect_rows CODE ARGUMENT...
# Also checks the table's rows against standard input, with their spaces squeezed.
expect_rows() {
  cat > expected
  expect_code "$@"
  sed -n '/^script  /,/^$/p' out | sed '1d; $d' | tr -s ' ' > rows
  diff expected rows || fail 'the table differs'
}

# Checks that the latest report has this line.
expect_line() {
  grep -qxF -- "$1" out || fail "expected the line '$1'"
}

# Builds a copy of the project with a changed kernel, and points PROGRAM at it. Standard input has
# the C code of `hook`, which gets "load" as the library loads, and then the name of each function
# in rtk.h as it's called. It can read the environment variables WHERE, WHAT and HOW.
build_kernel() {
  mkdir -p own
  cp -R "$project"/src "$project"/kernel own
  sed 's/^foreign .* sandboxed$/& with WHERE, WHAT, HOW/' "$project"/package.stet > own/package.stet
  {
    printf '#include <%s.h>\n' signal stdio stdlib string threads unistd
    echo '#define IS(variable, text) (getenv(variable) && strcmp(getenv(variable), text) == 0)'
    cat
    echo '__attribute__((constructor)) static void load(void) { hook("load"); }'
    sed 's/^[a-z].*[ *]rtk_[a-z_]*(.*) {$/& hook(__func__);/' "$project"/kernel/sample.c
  } > own/kernel/sample.c
  (cd own && stet build > ../built 2>&1) || { cat built; exit 1; }
  PROGRAM=$PWD/own/tmp/main
}
