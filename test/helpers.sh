# What several of the scripts here share. They read it with `.`, and it isn't run by itself.
project=$(cd "$(dirname "$0")"/.. && pwd)

printf '%s\n' 'task low 1' 'task high 9' 'mutex a' 'lock low a' 'unlock low a' > calm.tasks
printf '%s\n' 'task low 1' 'task high 9' 'mutex a' \
  'lock low a' 'lock high a' 'unlock low a' > boost.tasks
printf '%s\n' 'task low 1' 'task high 9' 'mutex outer' 'mutex inner' \
  'lock low outer' 'lock low inner' 'lock high inner' \
  'unlock low outer' 'unlock low inner' 'unlock high inner' > order.tasks

# Checks the exit code, and the whole report against standard input.
expect_report() {
  expected_code=$1
  shift
  cat > expected
  code=0
  "$PROGRAM" "$@" > out 2> err || code=$?
  if ! diff expected out || [ "$code" != "$expected_code" ]; then
    echo "$*: exit code $code"
    exit 1
  fi
}

# Builds a copy of the project with a changed kernel, and points PROGRAM at it. Standard input has
# the C code of `hook`, which gets "load" as the library loads, and then the name of each function
# in rtk.h as it's called. It can read the environment variables WHERE, WHAT and HOW.
build_kernel() {
  mkdir -p own
  cp -R "$project"/src "$project"/kernel own
  sed 's/^foreign .* sandboxed$/& with WHERE, WHAT, HOW/' "$project"/package.stet > own/package.stet
  {
    printf '#include <%s.h>\n' signal stdio stdlib string threads unistd
    echo '#define IS(variable, text) (getenv(variable) && strcmp(getenv(variable), text) == 0)'
    cat
    echo '__attribute__((constructor)) static void load(void) { hook("load"); }'
    sed 's/^[a-z].*[ *]rtk_[a-z_]*(.*) {$/& hook(__func__);/' "$project"/kernel/sample.c
  } > own/kernel/sample.c
  (cd own && stet build > ../built 2>&1) || { cat built; exit 1; }
  PROGRAM=$PWD/own/tmp/main
}

# Checks the exit code, and the table's rows against standard input, with their spaces squeezed.
expect_rows() {
  expected_code=$1
  shift
  cat > expected
  code=0
  "$PROGRAM" "$@" > out 2> err || code=$?
  sed -n '/^script  /,/^$/p' out | sed '1d; $d' | tr -s ' ' > rows
  if ! diff expected rows || [ "$code" != "$expected_code" ]; then
    echo "WHERE=${WHERE-} WHAT=${WHAT-} HOW=${HOW-} $*: exit code $code"
    exit 1
  fi
}
