#!/bin/sh
# Checks what the small caller prints. Its argument is the built program.
set -eu
program=$1

# Expects an exit status, and the text on standard input as all that's printed. A success prints only
# on standard output, and any refusal only on standard error.
check() {
  wanted_status=$1
  shift
  wanted=$(cat)
  status=0
  printed=$("$program" "$@" 2>&1) || status=$?
  if [ "$status" != "$wanted_status" ] || [ "$printed" != "$wanted" ]; then
    printf 'FAILED: explain %s\nIt exited with %s, and printed:\n%s\n' "$*" "$status" "$printed"
    exit 1
  fi

  if [ "$status" = 0 ]; then
    stray_bytes=$("$program" "$@" 2>&1 >/dev/null | wc -c)
  else
    stray_bytes=$("$program" "$@" 2>/dev/null | wc -c)
  fi
  if [ "$stray_bytes" -ne 0 ]; then
    printf 'FAILED: explain %s\nIt printed %s bytes on the wrong stream.\n' "$*" "$stray_bytes"
    exit 1
  fi
}

# Expects a refusal with this message, for the other arguments.
refused() {
  message=$1
  shift
  echo "$message" | check 1 "$@"
}

bad_usage() {
  echo "usage: explain [--by-flight] WIDTH LINE FROM-TO[:NAME[:CARRIER[,CARRIER]]]..." | check 2 "$@"
}

one_way=LONBANYCY450.00USD450.00END
two_fares=LONBANYCY1375.00BALONY1375.00USD1750.00END
two_fares_receipt='LON BA NYC Y1 375.00 BA LON Y
1375.00 USD1750.00 END'

# This ticket has a connection, a surcharge, a side trip and a gap.
tour='LONBAX/DXBQ25.00EKBKK(TGHKTTGBKKM14180.00)QFSYD//MELQFLONY261450.00USD1655.00END'
tour_flights='LON-DXB DXB-BKK BKK-HKT HKT-BKK BKK-SYD MEL-LON'
tour_ending='    1655.00  total in USD
Overland from SYD to MEL

LON BA X/DXB Q25.00 EK BKK (TG
HKT TG BKK M14 180.00) QF SYD
//MEL QF LON Y26 1450.00
USD1655.00 END'

check 0 32 $tour $tour_flights <<END_OF_OUTPUT
     180.00  side trip fare M14 for TG BKK-HKT, TG HKT-BKK
    1450.00  fare Y26 for BA LON-DXB, EK DXB-BKK, QF BKK-SYD, QF MEL-LON
      25.00  surcharge on BA LON-DXB
$tour_ending
END_OF_OUTPUT

refused "no reading of the line adds up to 451.00" 32 LONBANYCY450.00USD451.00END LON-NYC
refused "the line stops following the dialect or the itinerary at offset 3" 32 $one_way LON-BOS
refused "the flight at index 0 has a code that isn't three capital letters" 32 $one_way LON-nyc
refused "the line doesn't end with a currency, a total and END" 32 "" LON-NYC
bad_usage 32 $one_way LONNYC
bad_usage wide $one_way LON-NYC

check 0 32 $two_fares LON-NYC:Y1:BA,AA NYC-LON <<END_OF_OUTPUT
     375.00  fare Y1 for BA LON-NYC
    1375.00  fare Y for BA NYC-LON
    1750.00  total in USD

$two_fares_receipt
END_OF_OUTPUT

for given in : :: :Y :Y: ::BA :Y:BA :Y:BA,AA ::AA,BA; do
  "$program" 32 $one_way LON-NYC | check 0 32 $one_way LON-NYC$given
done
for given in :J :Q ::AA :Y:AA,IB :J:BA; do
  refused "the line disagrees with the fare name or carriers of the flight at index 0" \
    32 $one_way LON-NYC$given
done
for given in :y :ABCDEFGHI ::12 :Y,J :Y:BA,aa ":$(printf '\377')"; do
  refused "the flight at index 1 has a fare name or carrier that the dialect doesn't allow" \
    32 LON LON-NYC:Y "NYC-LON$given"
done
for given in :Y:BA,AA,IB :Y:B :Y:BA:AA :Y:BAA :Y:BA, :Y:,BA :Y:B, :Y:B: :Y:BA,AA, :Y:BA: ::: Y; do
  bad_usage 32 LON LON-NYC:Y NYC-LON$given
done

check 0 --by-flight 32 $tour $tour_flights <<END_OF_OUTPUT
     387.50  flight BA LON-DXB
     362.50  flight EK DXB-BKK
      90.00  flight TG BKK-HKT
      90.00  flight TG HKT-BKK
     362.50  flight QF BKK-SYD
     362.50  flight QF MEL-LON
$tour_ending
END_OF_OUTPUT

check 0 --by-flight 80 'LON BA NYC Q25.00 AA CHI 0.00 /-BOS BA LON Y 200.00 USD225.00 END' \
  LON-NYC NYC-CHI BOS-LON <<'END_OF_OUTPUT'
      25.00  flight BA LON-NYC
       0.00  flight AA NYC-CHI
     200.00  flight BA BOS-LON
     225.00  total in USD
Overland from CHI to BOS

LON BA NYC Q25.00 AA CHI 0.00 /-BOS BA LON Y 200.00 USD225.00 END
END_OF_OUTPUT

check 0 --by-flight 32 $two_fares LON-NYC:Y1 NYC-LON <<END_OF_OUTPUT
     375.00  flight BA LON-NYC
    1375.00  flight BA NYC-LON
    1750.00  total in USD

$two_fares_receipt
END_OF_OUTPUT

check 0 --by-flight 60 LONBANYCQ300.00BALONY500.00USD800.00END LON-NYC:Q NYC-LON <<'END_OF_OUTPUT'
     300.00  flight BA LON-NYC
     500.00  flight BA NYC-LON
     800.00  total in USD

LON BA NYC Q 300.00 BA LON Y 500.00 USD800.00 END
END_OF_OUTPUT

bad_usage
bad_usage --by-flight
bad_usage --by-flight 32 $one_way
bad_usage 32 --by-flight $one_way LON-NYC
bad_usage --by-flight --by-flight 32 $one_way LON-NYC

check 0 9 $one_way LON-NYC <<'END_OF_OUTPUT'
     450.00  fare Y for BA LON-NYC
     450.00  total in USD

LON BA
NYC Y
450.00
USD450.00
END
END_OF_OUTPUT

# The fare has no name, and a width may be as large as an int64_t holds.
unnamed=LONBANYC450.00USD450.00END
for width in 80 9223372036854775807; do
  check 0 $width $unnamed LON-NYC <<'END_OF_OUTPUT'
     450.00  fare for BA LON-NYC
     450.00  total in USD

LON BA NYC 450.00 USD450.00 END
END_OF_OUTPUT
done
bad_usage 9223372036854775808 $unnamed LON-NYC

for option in "" --by-flight; do
  check 1 $option 32 $two_fares LON-NYC NYC-LON <<'END_OF_OUTPUT'
the line is ambiguous: more than one reading adds up to its total
LON BA NYC Y1 375.00 BA LON Y 1375.00 USD1750.00 END
LON BA NYC Y 1375.00 BA LON Y1 375.00 USD1750.00 END
END_OF_OUTPUT

  for width in 8 1 0 -1; do
    refused "the receipt needs a width of 9" $option $width $one_way LON-NYC
  done

  # A receipt that couldn't be written mustn't pass for one that was.
  status=0
  printed=$("$program" $option 32 $one_way LON-NYC 2>&1 >/dev/full) || status=$?
  if [ "$status" != 3 ] || [ "$printed" != "the output couldn't be written" ]; then
    printf 'FAILED: on a full disk it exited with %s, and printed:\n%s\n' "$status" "$printed"
    exit 1
  fi
done
