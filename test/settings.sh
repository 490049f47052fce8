#!/bin/sh
# Checks that a program which builds bird settings outside their limits is stopped.
set -e

mkdir -p tmp
work=$(mktemp -d tmp/settings.XXXXXX)
trap 'rm -rf "$work"' EXIT
cat > "$work/main.stet" <<'END'
import chorus

fn main() {
  [species, width, gap, least] = Env.args().map(arg => "{arg}") else panic("four arguments")
  usual = chorus.BirdSettings { territory_width_m: 100, song_gap_ms: 2000, least_calls: 2 }
  own = chorus.BirdSettings {
    territory_width_m: chorus.Metres.units(1000 * (width.to_int() else panic("a number"))),
    song_gap_ms: gap.to_int() else panic("a number"),
    least_calls: least.to_int() else panic("a number"),
  }

  tally = chorus.tally([], chorus.Settings { hearing_range_m: 100, confidence_floor: 0.5 })
  Console.print("{chorus.census(tally, usual, Map.of_pairs([(species, own)])).counted.size}")
}
END
stet build "$work/main.stet" --dev -o "$work/main"

refused_as() {
  type=$1
  shift
  status=0
  "$work/main" "$@" 2> "$work/error" || status=$?
  [ "$status" = 101 ]
  grep "not a valid $type" "$work/error"
}

[ "$("$work/main" WREN 0 0 1)" = 0 ]
refused_as TerritoryWidth WREN -1 0 1
refused_as SongGapMs WREN 0 -1 1
refused_as LeastCalls WREN 0 0 0
refused_as Name " " 0 0 1
refused_as Name "$(printf 'WREN\302\240')" 0 0 1
