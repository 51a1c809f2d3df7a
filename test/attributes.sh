#!/bin/bash
# secrets.tests compares two pages by a list of attributes, since a test can't ask an element which
# it has. This fails if the markup sets one that isn't on that list, where a secret could go unseen.
set -euo pipefail
cd site/src

set_in_markup() { grep -ohE ' [a-zA-Z][a-zA-Z0-9-]*=[{"]' ./*.stet | tr -d ' ={"'; }
compared() { sed -n '/^const attributes/,/^  """/p' secrets.tests | tr ' ' '\n'; }
view_parameters() { grep -hE '^(pub )?view ' ./*.stet | grep -oE '[( ][a-z_]+:' | tr -d '( :'; }

# `key` is Stet's own, and the other two are the data table's parameters.
not_attributes() { view_parameters; printf '%s\n' key table cards; }

missing=$(comm -23 <(set_in_markup | sort -u) <({ compared; not_attributes; } | sort -u))
if [ -n "$missing" ]; then
  echo "Add these to the attributes in site/src/secrets.tests:" $missing
  exit 1
fi
