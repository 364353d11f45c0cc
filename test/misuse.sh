#!/bin/sh
# A stack's record of what has fired is only good if there's one of it, and if it can't outlive a
# panic that left it half updated. This checks that code which would get round either is refused.
# So is an answer that names a layer in place of a doubt.
set -eu
mkdir -p tmp
trap 'rm -f tmp/misuse.stet' EXIT

# Checks a program that does $1 with a stack.
check() {
  cat > tmp/misuse.stet <<END
import tasks
import tiesheet { Action, Actions, Pallet, Product, Stack }

fn main() {
  tasks.limit_waits(1s, () => tiesheet.watch(() => {
    product = Product { name: "tile", pallet: Pallet { length: 600, width: 400 }, column_limit: 1 }
    lay_sheet = Action { name: "lay", run: _ => Console.print("sheet") }
    var stack = Stack.new("pallet 7", product, Actions { lay_sheet })
    $1
    stack.report_sheet(1)
  }))
}
END
  stet check tmp/misuse.stet 2>&1
}

refused() {
  if report=$(check "$2"); then echo "accepted: $2"; exit 1; fi
  echo "$report" | grep -q "error: $1" || { echo "$report"; exit 1; }
}

check 'stack.report_sheet(1)'
check 'stack.resolve(tiesheet.Doubt(1), true)'
refused capture-edited 'tasks.isolated(() => stack.report_sheet(1))'
refused unmet-trait 'var twin = copy stack; twin.report_sheet(1)'
refused type-mismatch 'stack.resolve(stack.layers + 1, true)'
