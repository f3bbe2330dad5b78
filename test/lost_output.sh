#!/bin/sh
# An invoice that couldn't be written must not pass for one that was fitted.
set -eu

[ -w /dev/full ] || { echo "there's no /dev/full" > "$SKIP_FILE"; exit 0; }

cat > profile.json <<'END'
{"fields": {"quantity": {"whole_digits": 5, "decimals": 0},
            "unit_price": {"whole_digits": 5, "decimals": 2},
            "amount": {"whole_digits": 5, "decimals": 2}},
 "record_equations": [], "repairs": {"max_price_change": {}}}
END
cat > sales.jsonl <<'END'
not a sale
{"id":"A","paid":1,"lines":[{"item":"x","tax_category":"t","quantity":1,"unit_price":1,"total":1}]}
END

code=0
"$PROGRAM" --profile profile.json sales.jsonl > /dev/full 2> err || code=$?
cat err
[ "$code" = 3 ]
grep -q 'stopped at input line 2' err
