#!/bin/sh
# Tests the built program, $PROGRAM, on real files. It runs in an empty folder.
set -eu

printf 'code,description,cost,price\nA,Hydra Shampoo 1L,10,15\n' > catalog.csv
printf 'code,description,cost\nB,Hydra Shampoo 900ml,10\n' > list.csv
"$PROGRAM" catalog.csv list.csv --out update.csv > report
tr -d '"' < update.csv | grep -qF 'paired,hidden rise (smaller bottle),B,'

# A link to an input is that input.
cp catalog.csv original.csv
ln -s catalog.csv link.csv
code=0
"$PROGRAM" catalog.csv list.csv --out link.csv 2> errors || code=$?
[ "$code" = 2 ]
grep -qF 'would overwrite catalog.csv' errors
cmp catalog.csv original.csv

ln -s update.csv decisions.csv
code=0
"$PROGRAM" catalog.csv list.csv --out update.csv --decisions decisions.csv 2> errors || code=$?
[ "$code" = 2 ]
grep -qF 'would overwrite decisions.csv' errors

"$PROGRAM" --help | grep -qF -- '--min-margin'
"$PROGRAM" --help | grep -qF -- '--raise-prices'
