# What several of the scripts here share. They read it with `.`, and it isn't run by itself.

printf '%s\n' 'task low 1' 'task high 9' 'mutex a' 'lock low a' 'unlock low a' > calm.tasks
printf '%s\n' 'task low 1' 'task high 9' 'mutex a' \
  'lock low a' 'lock high a' 'unlock low a' > boost.tasks
printf '%s\n' 'task low 1' 'task high 9' 'mutex outer' 'mutex inner' \
  'lock low outer' 'lock low inner' 'lock high inner' \
  'unlock low outer' 'unlock low inner' 'unlock high inner' > order.tasks

# Checks the exit code, and the whole report against standard input.
expect_report() {
  expected_code=$1
  shift
  cat > expected
  code=0
  "$PROGRAM" "$@" > out 2> err || code=$?
  if ! diff expected out || [ "$code" != "$expected_code" ]; then
    echo "$*: exit code $code"
    exit 1
  fi
}
