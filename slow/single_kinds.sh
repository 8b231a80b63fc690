#!/bin/sh
# Checks that the proofs don't take on trust which children are single. For each kind of child, it
# flips that row of the table in a copy of the package, and expects a proof to fail. Run it from the
# project's top.
set -eu

copy=$(mktemp -d)
trap 'rm -rf "$copy"' EXIT
cp -R package.stet rowfold.stet src proofs "$copy"

# Otherwise a proof might fail below for some other reason.
(cd "$copy" && stet prove > report 2>&1) || { cat "$copy/report"; exit 1; }

status=0
for slip in list:true value_list:true child:false required_child:false; do
  kind=${slip%:*}
  sed -E "s/^(  $kind +\| )(true|false)\$/\1${slip#*:}/" src/shape.stet > "$copy/src/shape.stet"
  (cd "$copy" && stet prove > report 2>&1) || true
  if grep -q '^prove: NOT READY' "$copy/report"; then
    echo "ok: a proof fails if $kind is flipped"
  else
    echo "FAILED: no proof fails if $kind is flipped"
    status=1
  fi
done

exit $status
