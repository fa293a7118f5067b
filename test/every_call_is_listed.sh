#!/bin/sh
# The proof that nothing allocates covers what call_every_method calls, since Stet has no such claim
# for all of a type's methods. This fails if the package offers a function that isn't called there.
set -eu

calls=$(sed -n '/^pub fn call_every_method/,/^}/p' proved.stet | sed 's|//.*||')
for claim in 'claim never allocates' 'claim never frees' 'claim terminates'; do
  echo "$calls" | grep -qx "  $claim" || { echo "call_every_method has lost its \`$claim\`"; exit 1; }
done

offered=$(
  for module in $(grep -l '^pub module' ./*.stet); do stet doc "$module" --quiet; done |
    sed -nE 's/^(pub|export) (inline )?fn ([A-Za-z0-9_.]+).*/\3/p'
)
echo "$offered" | grep -qx Ring.push || { echo "couldn't list the package's functions"; exit 1; }

status=0
for function in $offered; do
  case $function in
    Ring.new) continue ;;
    Ring.*) call="ring\.${function#Ring.}" ;;
    *) call=${function#*.} ;;
  esac

  if ! echo "$calls" | grep -Eq "(^|[^a-z0-9_])$call\("; then
    echo "$function may allocate: add it to call_every_method, in proved.stet"
    status=1
  fi
done

exit $status
