#!/bin/sh
# Runs the demo on real folders: its own survey, some that are refused, and some large ones.
set -e

work=$(mktemp -d)
trap 'rm -rf "$work"' EXIT
stet build demo/main.stet -o "$work/demo"

## The demo's own survey

"$work/demo" demo/survey > "$work/out"
diff - "$work/out" <<END
12040 ms: ROBIN, heard by r1, r2, r3
15205 ms: WREN, heard by r1, r2, r4
19520 ms: ROBIN, heard by r1, r2
24800 ms: WREN, heard by r3, r4
31010 ms: BLACKBIRD, heard by r3, r4
Oak Wood: 2 ROBIN
Oak Wood: 1 WREN
Streamside: 1 BLACKBIRD
Streamside: 1 WREN
14 detections, 2 set aside
Bird: ROBIN in Oak Wood, 2 calls from r1
Bird: WREN in Oak Wood, 2 calls from r2, r3
Doubtful: BLACKBIRD in Streamside, 1 call from r4
Oak Wood: 1 bird of ROBIN
Oak Wood: 1 bird of WREN
END

## Surveys that are refused

# Makes $work/survey a fresh copy of the demo's.
copy_survey() {
  rm -rf "$work/survey"
  cp -R demo/survey "$work/survey"
}

# Expects the demo to print nothing for $work/survey, and to fail with an error that matches $1.
expect_refusal() {
  status=0
  "$work/demo" "$work/survey" > "$work/out" 2> "$work/error" || status=$?
  [ "$status" = 1 ]
  [ ! -s "$work/out" ]
  grep "$1" "$work/error"
}

# One file can't be read twice, through a hard link.
copy_survey
ln -f "$work/survey/r1.csv" "$work/survey/r2.csv"
expect_refusal "r2.csv: this is the same file as r1.csv"

# A symbolic link can't lead out of the folder. The file outside is a valid one, so only the link
# or the folder's boundary can stop it being read.
for refusal in "r1.csv:symbolic link" "recorders.csv:denied"; do
  file=${refusal%:*}
  for target in "../$file" "$work/$file"; do
    copy_survey
    mv "$work/survey/$file" "$work/$file"
    ln -s "$target" "$work/survey/$file"
    expect_refusal "$file.*${refusal#*:}"
  done
done

# Gives the survey's only recorder the path $1, and expects it to be refused for the reason $2.
expect_path_refused() {
  printf 'recorder,site,x_m,y_m,clock_error_ms,file\nr1,wood,0,0,0,%s\n' "$1" \
    > "$work/survey/recorders.csv"
  expect_refusal "$1.*$2"
}

# A given path can't lead out either, by itself or through a linked folder, and it has to be there.
rm -rf "$work/survey"
mkdir "$work/survey"
ln -s .. "$work/survey/up"
expect_path_refused ../r1.csv "recorder r1 needs a path"
expect_path_refused "$work/r1.csv" "recorder r1 needs a path"
expect_path_refused up/r1.csv denied
expect_path_refused card1/r1.csv "recorder r1 is given this file, but it isn't there"

## A million detections

# 400 recorders, 60 m apart, run for three hours. In each block of four, a bird sings every four
# seconds and all four hear it. Neighbouring blocks have different species, and one clock is only
# known to within a second.
mkdir "$work/large"
awk -v folder="$work/large" 'BEGIN {
  listing = folder "/recorders.csv"
  print "recorder,site,x_m,y_m,clock_error_ms" > listing
  for (x = 0; x < 20; x++) for (y = 0; y < 20; y++) {
    name = "r" x "-" y
    print name ",wood," x * 60 "," y * 60 "," (x + y == 0 ? 1000 : 20) > listing
    file = folder "/" name ".csv"
    print "species,time_ms,confidence" > file
    species = "BIRD" int(x / 2) % 2 int(y / 2) % 2
    for (i = 0; i < 2700; i++) print species "," i * 4000 + (x % 2 + y % 2) * 90 ",0.9" > file
    close(file)
  }
}'

"$work/demo" "$work/large" > "$work/out"
grep -v -e ' ms: ' -e '^Bird: .* 2,700 calls from r[0-9]*-[0-9]*$' "$work/out" > "$work/counts"
diff - "$work/counts" <<END
wood: 67500 BIRD00
wood: 67500 BIRD01
wood: 67500 BIRD10
wood: 67500 BIRD11
1,080,000 detections, 0 set aside
wood: 25 birds of BIRD00
wood: 25 birds of BIRD01
wood: 25 birds of BIRD10
wood: 25 birds of BIRD11
END
[ "$(grep -c '^Bird: ' "$work/out")" = 100 ]

# The same files give the same answer from a folder for each card, which puts them in another order.
mkdir "$work/cards"
awk 'NR == 1 { print $0 ",file"; next } { print $0 ",card " (1000 - NR) "/DATA.TXT" }' \
  "$work/large/recorders.csv" > "$work/cards/recorders.csv"
tail -n +2 "$work/cards/recorders.csv" | while IFS=, read -r name _ _ _ _ path; do
  mkdir "$work/cards/${path%/*}"
  cp "$work/large/$name.csv" "$work/cards/$path"
done

"$work/demo" "$work/cards" > "$work/from_cards"
cmp "$work/out" "$work/from_cards"

## Stuck clocks

# Another recorder, out of range of those 400, has a stuck clock. Each of its rows is a doubtful
# bird that's older than all the others.
echo "stuck,wood,-500,0,20" >> "$work/large/recorders.csv"
awk 'BEGIN {
  print "species,time_ms,confidence"
  for (i = 0; i < 500000; i++) print "BIRD00,-1,0.9"
}' > "$work/large/stuck.csv"

"$work/demo" "$work/large" > "$work/out"
[ "$(grep -c '^Doubtful: BIRD00 in wood, 1 call from stuck$' "$work/out")" = 500000 ]
tail -n 4 "$work/counts" > "$work/birds"
tail -n 4 "$work/out" | diff "$work/birds" -

# Three wrens sing in turn for five days. Two stuck clocks stand between them, and are so poor that
# each joins every call in range. That's 1,008,000 detections, and each call is a doubtful bird.
mkdir "$work/stuck"
printf '%s\n' recorder,site,x_m,y_m,clock_error_ms w,wood,0,0,20 m,wood,90,0,20 e,wood,180,0,20 \
  a,wood,60,0,864000000 b,wood,120,0,864000000 > "$work/stuck/recorders.csv"
write_rows() {
  awk -v rows="$2" -v start="$3" -v step="$4" -v confidence="$5" 'BEGIN {
    print "species,time_ms,confidence"
    for (i = 0; i < rows; i++) print "WREN," start + step * i "," confidence
  }' > "$work/stuck/$1.csv"
}

write_rows w 144000 0 3000 0.9
write_rows m 144000 1000 3000 0.9
write_rows e 144000 2000 3000 0.9
write_rows a 288000 0 0 0.6
write_rows b 288000 0 0 0.6
"$work/demo" "$work/stuck" > "$work/out"
grep -x 'wood: 432000 WREN' "$work/out"
[ "$(grep -c '^Doubtful: WREN in wood, 1 call from [wme]$' "$work/out")" = 432000 ]
