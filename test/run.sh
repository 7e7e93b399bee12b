#!/bin/sh
# Plays the built program, $PROGRAM, in an empty folder.
set -eu

expect_text() {
  grep -qF -- "$1" out || { echo "expected '$1', but got: $(cut -c 1-200 out)"; exit 1; }
}

printf '500\r\n500\r\n' | "$PROGRAM" --seed 1 > out
expect_text 'shakes on it'

printf '\377\376\nwalk' | "$PROGRAM" --seed 1 > out
expect_text "She doesn't follow"
expect_text 'You walk off'

# It answers each line before it's given the next.
mkfifo keys
"$PROGRAM" --seed 1 < keys > out &
exec 3> keys
echo 'check 1' >&3
tries=0
until grep -qF '$1 for' out; do
  tries=$((tries + 1))
  [ "$tries" -lt 200 ] || { echo "no answer while the input was still open"; exit 1; }
  sleep 0.1
done
exec 3>&-
wait $!
expect_text 'CARDS ON THE TABLE'

# Neither very many lines nor very long ones hold it up.
{
  yes look | head -n 20000
  yes 'with teapot' | head -n 200000 | tr '\n' ' '
  echo
  head -c 5000000 /dev/zero | tr '\0' x
  echo
} | "$PROGRAM" --seed 18446744073709551615 > out
expect_text 'CARDS ON THE TABLE'

# Nor does a long line that only breaks a rule about wording at its very end.
{
  yes 'no,' | head -n 200000 | tr '\n' ' '
  yes deliver | head -n 200000 | tr '\n' ' '
  echo 76
} | "$PROGRAM" --seed 1 > out
expect_text 'Say when to deliver it'
expect_text 'Patience left: you 7 of 7, Madame Zelenka 5 of 5.'

# Nor does insisting on a deal that can't be paid for.
{
  printf 'accept\naccept\naccept\n'
  yes accept | head -n 200000
} | "$PROGRAM" --day --seed 2 > out
expect_text "You can't pay for that. Purse \$35, credit \$150."
expect_text "THE DAY'S RECKONING"

# Nor does going round and round her three sets of terms.
{
  printf '75 with portrait tonight\n90\n'
  yes back | head -n 199999
  echo accept
} | "$PROGRAM" --seed 1 > out
expect_text 'Patience left: you 5 of 7, Madame Zelenka 3 of 5.'
expect_text '+$64  $160 for trunk + teapot + portrait, tonight, cash'
