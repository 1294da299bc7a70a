#!/bin/sh
# Checks what a fake disk can't show: links, the limit on a name, and files of real size.
set -eu

work=$(mktemp -d)
trap 'rm -rf "$work"' EXIT
stet build tests/rehearse/main.stet -o "$work/rehearse"
mkdir -p "$work/disk/reports" "$work/disk/outside"
cd "$work/disk"

no_overview="No overview: the last rehearsal has not finished, and reports here may be old or new."

check() {
  [ "$2" = "$3" ] || { echo "$1: expected $3, but found $2" >&2; exit 1; }
}

# Names that look like paths, or are too long for a file, get reports inside the folder.
../rehearse 32 ../outside/up "$PWD/outside/absolute" .. "$(printf '%0300d' 7)"
check "reports of odd names, and their overview" "$(ls reports | wc -l)" 5
check "files outside the folder" "$(ls -A . outside | tr '\n' ' ')" ".: outside reports  outside: "

# A link at a report's name doesn't lead a report out of the folder.
echo kept > outside/old
ln -s ../outside/old reports/old.txt
ln -s ../outside/new reports/new.txt
for name in old new; do
  status=0
  ../rehearse 32 "$name" 2> /dev/null || status=$?
  check "exit code with a link at $name.txt" "$status" 1
done
check "files behind the links" "$(ls -A outside) $(cat outside/old)" "old kept"
check "overview after a failure" "$(cat reports/overview.txt)" "$no_overview"

# Nor does a link at the overview's name.
ln -sf ../outside/old reports/overview.txt
status=0
../rehearse 32 linked 2> /dev/null || status=$?
check "exit code with a link at overview.txt" "$status" 1
check "file behind that link" "$(cat outside/old)" kept
check "reports saved beside that link" "$(ls reports | grep -c linked)" 0
rm reports/overview.txt

# A large fleet's models all tie, so its overview has them in the fleet's order.
../rehearse s32 $(seq 1000 -1 1)
check "overview of a large fleet" "$(tail -n +4 reports/overview.txt | tr -s ' ')" \
  "$(seq 1000 -1 1 | sed 's/.*/& 2038-01-19 03:14:08 signed 32-bit overflow no &.txt/')"

# From 1970 to the end of 9999 there are 253,402,300,800 seconds, and 60 false leap days.
../rehearse 18 large
wraps=$(((253402300800 - 1) / 262144))
check "heading" "$(grep -- '-bit counter' reports/large.txt)" "18-bit counter: $wraps wraps"
check "wraps on their ticks" \
  "$(awk '$1 == "wrap" && $2 == ++n * 262144 { right++ } END { print right, n }' reports/large.txt)" \
  "$wraps $wraps"
check "leap days" "$(grep -c '^leap day' reports/large.txt)" 60

# A signed counter overflows halfway to each wrap, so the two kinds of row take turns.
../rehearse s19 signed
rows=$wraps
check "signed heading" "$(grep -- '-bit counter' reports/signed.txt)" \
  "signed 19-bit counter: $(((rows + 1) / 2)) overflows, $((rows / 2)) wraps"
check "overflows and wraps on their ticks" \
  "$(awk '/^(overflow|wrap) / { n++; right += $2 == n * 262144 && $1 == (n % 2 ? "overflow" : "wrap") }
    END { print right, n }' reports/signed.txt)" \
  "$rows $rows"
check "signed leap days" "$(grep -c '^leap day' reports/signed.txt)" 60
