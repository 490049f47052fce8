#!/bin/sh
# Runs the demo on real folders: its own survey, links that lead out of one, and a large one.
set -e

work=$(mktemp -d)
trap 'rm -rf "$work"' EXIT
stet build demo/main.stet -o "$work/demo"

"$work/demo" demo/survey > "$work/out"
diff - "$work/out" <<END
12040 ms: ROBIN, heard by r1, r2, r3
15205 ms: WREN, heard by r1, r2, r4
19520 ms: ROBIN, heard by r1, r2
24800 ms: WREN, heard by r3, r4
31010 ms: BLACKBIRD, heard by r3, r4
Oak Wood: 2 ROBIN
Oak Wood: 1 WREN
Streamside: 1 BLACKBIRD
Streamside: 1 WREN
14 detections, 2 set aside
Bird: ROBIN in Oak Wood, 2 calls from r1
Bird: WREN in Oak Wood, 2 calls from r2, r3
Doubtful: BLACKBIRD in Streamside, 1 call from r4
Oak Wood: 1 bird of ROBIN
Oak Wood: 1 bird of WREN
END

# The file outside is a valid one, so only the folder's boundary can stop it being read.
for file in r1.csv recorders.csv; do
  for target in "../$file" "$work/$file"; do
    rm -rf "$work/survey"
    cp -R demo/survey "$work/survey"
    mv "$work/survey/$file" "$work/$file"
    ln -s "$target" "$work/survey/$file"
    status=0
    "$work/demo" "$work/survey" > "$work/out" 2> "$work/error" || status=$?
    [ "$status" = 1 ]
    [ ! -s "$work/out" ]
    grep "$file.*denied" "$work/error"
  done
done

# 400 recorders, 60 m apart, run for three hours. In each block of four, a bird sings every four
# seconds and all four hear it. Neighbouring blocks have different species, and one clock is only
# known to within a second.
mkdir "$work/large"
awk -v folder="$work/large" 'BEGIN {
  listing = folder "/recorders.csv"
  print "recorder,site,x_m,y_m,clock_error_ms" > listing
  for (x = 0; x < 20; x++) for (y = 0; y < 20; y++) {
    name = "r" x "-" y
    print name ",wood," x * 60 "," y * 60 "," (x + y == 0 ? 1000 : 20) > listing
    file = folder "/" name ".csv"
    print "species,time_ms,confidence" > file
    species = "BIRD" int(x / 2) % 2 int(y / 2) % 2
    for (i = 0; i < 2700; i++) print species "," i * 4000 + (x % 2 + y % 2) * 90 ",0.9" > file
    close(file)
  }
}'

"$work/demo" "$work/large" > "$work/out"
grep -v -e ' ms: ' -e '^Bird: .* 2,700 calls from r[0-9]*-[0-9]*$' "$work/out" > "$work/counts"
diff - "$work/counts" <<END
wood: 67500 BIRD00
wood: 67500 BIRD01
wood: 67500 BIRD10
wood: 67500 BIRD11
1,080,000 detections, 0 set aside
wood: 25 birds of BIRD00
wood: 25 birds of BIRD01
wood: 25 birds of BIRD10
wood: 25 birds of BIRD11
END
[ "$(grep -c '^Bird: ' "$work/out")" = 100 ]

# Another recorder, out of range of those, has a stuck clock. Each of its rows is a doubtful bird
# that's older than all the others.
echo "stuck,wood,-500,0,20" >> "$work/large/recorders.csv"
awk 'BEGIN {
  print "species,time_ms,confidence"
  for (i = 0; i < 500000; i++) print "BIRD00,-1,0.9"
}' > "$work/large/stuck.csv"

"$work/demo" "$work/large" > "$work/out"
[ "$(grep -c '^Doubtful: BIRD00 in wood, 1 call from stuck$' "$work/out")" = 500000 ]
tail -n 4 "$work/counts" > "$work/birds"
tail -n 4 "$work/out" | diff "$work/birds" -
