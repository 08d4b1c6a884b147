#!/bin/sh
# The sample's made-up marks keep the rules only by the sample's exemption. This takes that away in
# a copy of the project, and expects `stet prove` to notice. That can take over a minute, so the
# gate doesn't run it.
set -eu
cd "$(dirname "$0")/.."
copy=$(mktemp -d)
trap 'rm -rf "$copy"' EXIT
cp -R package.stet proofs saved share site src "$copy"
grep -vF 'db.sample_accounts = ids.values()' src/sample.stet > "$copy/src/sample.stet"
if cmp -s src/sample.stet "$copy/src/sample.stet"; then
  echo "src/sample.stet no longer has the line that this deletes."
  exit 1
fi

cd "$copy"
if stet prove > report 2>&1; then
  echo "stet prove passed, though the sample had lost its exemption."
  exit 1
fi

for rule in kept_own_marks kept_in_lessons; do
  if ! grep -q "proved require $rule" report; then
    cat report
    echo "stet prove failed, but didn't report $rule."
    exit 1
  fi
done

echo "stet prove caught the edit."
