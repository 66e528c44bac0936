#!/bin/sh
# Checks every line of the owner's examples, by the start of each report's SHA-256. Their summaries
# are written out in src/end_to_end/, so look there first if one differs.
set -eu

check_report() {
  expected=$1
  shift
  "$PROGRAM" "$@" > report
  if [ "$(sha256sum < report | cut -c 1-16)" != "$expected" ]; then
    echo "The report differs for $*" >&2
    exit 1
  fi
}

check_report 073ec7ea025d3672 -w 35 -s 5 -b 1.80 2.60/100
check_report ce03159a3795e4f6 -w 55 -s 3.4 -b 1.80 2.70/60
check_report 33c0f878f82bb617 -w 35 -s 4.2 -b 1.80 2.60/100
check_report 39a2c5f255ab7486 -w 35 -s 5 -b 1.80 2.60/130
check_report b57068cecc289f28 -w 35 -s 5 -b 1.80 2.60/20 2.60/60 2.60/200
check_report 694b91a588d5984b -w 66 -s 7.1 -b 3.70 3.80/64
check_report 7e0b75e05d47b85a -w 46 -s 5.5 -b 2.00 2.90/55
check_report 602265481cc97bf2 -w 46 -s 5.5 -b 2.45 2.90/55
check_report 682efc77d64f49f0 -w 44 -s 4.8 -b 2.05 3.20/34
check_report 39e2c4e33500c68b -w 48 -s 6.2 -b 1.85 3.20/39
check_report 5e74221dae6d8daf -w 39 -s 4.9 -b 2.40 3.05/53
check_report 44a52c07e804b7a2 -w 65 -s 8 -b 4.20 4.20/70 \
  --show 4.20/70,3.30 --show 4.20/70,3.80 --show 4.20/70,4.00
check_report 97976036b1848f39 -w 48 -s 5.6 -b 2.75 2.90/54 3.05/54 --show 3.05/54,3.05
check_report 419a7fd39913e0c5 -w 44 -s 4.8 -b 2.05 3.20/34 --show 3.20/34,2.90,0,0.85
check_report c07e1903092ea836 -w 44 -s 4.8 -b 2.05 3.20/34 \
  --show 3.20/34,3.00,0.1,1.2 --show 3.20/34,3.2,0,1.4 --show 3.20/34,2.6,0.3,1.4
check_report cf477855528860e7 -w 46 -s 5.5 -b 3.20 2.90/55 \
  --show 2.90/62 --show 2.90/55,2.70,0,0.8 --show 2.9/62,2.9
check_report ee9a24e086c0d1ed -w 48 -s 5.6 -b 2.50 10ft6in/150lb 10ft/80lb 10ft/120lb
check_report 2805d63feb850bf0 -w 46 -s 5.5 -b 2.00 9ft6in/120lb
check_report 0cd1bbe46181ceb1 -w 50 -s 5.8 -b 2.60 10ft0in/130lb 3.05/58 10ft5in/110lb \
  --show 10ft5in/110lb,3.18
check_report f043b5c62e96d442 -w 46 -s 5.5 -b 2.60 8ft7in/120lb \
  --show 10ft/115lb --show 8ft7in/120lb,2.62,0.1,0.9
check_report 27e48f8c7bc93dbf -w 65 -s 5.2 -b 1.87 2.99/58 2.99/83
check_report 9b515a15e10848db -w 65 -s 5.2 -b 1.87 2.99/83
check_report def25f7e8035a2d8 -w 46 -s 4.3 -b 1.48 2.86/50
check_report 29ec2a90f859763a -w 100 -s 3.7 -b 1.8 10ft/90lb 10ft/110lb
check_report 53408567a0a8a4f1 -w 94 -s 3.5 -b 1.3 10ft/70lb
check_report 31f88da08919ff02 -w 65 -s 5.2 -b 1.87 2.99/83 --show 2.99/84
check_report 2eda25ab01dd494c -w 65 -s 5.2 -b 1.87 2.99/83 --show 2.99/90
check_report ad10ec7b0f5c3939 -w 81 -s 9.4 -b 4.18 4.99/74 --show 4.99/74
check_report e0e39d692075d259 --weight 46 --speed 5.5 --bar 2 --muscle-work 0 \
  --out lesson.svg 2.90/55 --show 2.90/55
check_report 55956dbefd264781 -w 46 -s 5.5 -b 2.00 2.90/54.4 \
  --show 09ft06in/120lb --show 2.90/150,2.90
check_report 3350e124139bbe84 -w 36 -s 4.9 -b 1.50 2.74/149
check_report 975c4ca1f886f9aa -w 27 -s 6 -b 1.53 2.61/7 --show 2.61/7
check_report ace88d26940778ba -w 20 -s 4.5 -b 2 5.00/7 --show 2.80/22
check_report 1c77054480689c24 -w 52 -s 4.5 -b 1.8 3.02/66 --show 3.02/66,2.70,0,1.4
