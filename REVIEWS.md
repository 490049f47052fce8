# Reviews

## 2027-01-07, of 2a46803
One bug, which is about speed. No answer broke the rules for calls or birds, and nothing panicked.

### What was tried
- 2,500 random surveys, through a program that imports the package. They had many ties, stuck and poor clocks, varied settings, and files that were swapped, hidden or in card folders. Every call, bird and count agreed with a separate model written from README.md and NOTES.md.
- About 100 odd folders on a real disk: links of each kind, a pipe, odd and non-UTF-8 file names, one survey inside another, files cut short, stray quotes, repeated headings, and numbers as spreadsheets write them.
- Surveys of up to a million detections, from 4 to 10,000 recorders, with good, poor, coarse and stuck clocks, and a range of settings.
- Not tried: a real disk that ignores case, or a file that's replaced during a load.

### Bug: two stuck clocks with a large clock error make a census take minutes
**Input.** Five recorders stand in a line. The clocks of a and b are stuck, and since they're known to be bad, they're given an error of a day. Three wrens each sing every 3 s for 12 hours, which is 100,800 detections.

```sh
mkdir stuck && cd stuck
printf '%s\n' recorder,site,x_m,y_m,clock_error_ms w,wood,0,0,20 m,wood,90,0,20 \
  e,wood,180,0,20 a,wood,60,0,86400000 b,wood,120,0,86400000 > recorders.csv
for r in w m e a b; do echo species,time_ms,confidence > $r.csv; done
seq -f WREN,%.0f,0.9 0 3000 43199999 >> w.csv
seq -f WREN,%.0f,0.9 1000 3000 43199999 >> m.csv
seq -f WREN,%.0f,0.9 2000 3000 43199999 >> e.csv
yes WREN,0,0.6 | head -n 28800 | tee -a a.csv >> b.csv
```

Run the demo on that folder. Its hearing range and territory width are 100 m, and its song gap is 2 s.

**Right answer.** 43,200 doubtful birds, in a second or so. README.md gives 0.5 to 3.5 s for ten times as many detections, even if a clock is stuck. Its one exception is thousands of calls in a song gap *at different times*, and each stuck clock here gives one time. With only a stuck, or with both stuck and an error of 20 ms, a census of 140,000 detections takes 0.05 s.

**What it did.** The demo took 237 s. Loading and tallying take under 0.1 s, and the census alone grows with the square of the survey:

| Hours of song | Detections | Census |
|-|-|-|
| 3 | 25,200 | 7 s |
| 6 | 50,400 | 29 s |
| 12 | 100,800 | 183 s |

The songs needn't be regular. At random times, 23,000 detections took 1.3 s, and 47,000 took 5.2 s. In a full grid of 400 recorders, two such clocks side by side caused no delay, so it depends on the layout.

### For the owner to decide
Each of these was seen, and gives no error or warning. They aren't counted as bugs, since they're documented or could be meant. The ones that could hurt most are first.

1. **A recorder that's missing from recorders.csv is no longer noticed, if its file is in a card folder.** With c1/d.csv and c2/d.csv on disk, and the list cut off after the row for c1, the survey loads with half its detections. Cut off after its header, it loads as empty. At the top of the folder, the unused file would be refused. A second file on a card is left out too. Should unused cards and files be reported?
2. **Ditto marks in an extra column swallow rows.** Under the header `species,time_ms,confidence,note`, the rows `WREN,5000,0.9,"` and `ROBIN,9000,0.9,"` load as one wren and no robin, since CSV reads the two marks as one quoted cell. In recorders.csv, with card folders, a whole recorder is lost that way. NOTES.md's rule 7 says that a row which can't be used is never a lower count. Should a cell that spans lines be refused?
3. **A symbolic link counts one file twice.** a is given c/d.csv, which has one wren, and b, 600 m away, is given latest.csv, a link to it. Each site gets a wren. A hard link from b.csv to a.csv is also read twice if every `file` cell is empty, though it's refused once any cell is filled in.
4. **A column headed `File` is ignored.** If it swaps a.csv and b.csv, as in the ticket's case 3, the survey loads unswapped, and the wren counts for oak and not ash.
5. **A file that's cut off in its last cell loads.** A last row of `WREN,1000,0.` is set aside as having a confidence of 0. In recorders.csv, a clock error that's cut to `2` narrows the window, and can split a call.
6. **Stuck clocks can make counted birds.** Two recorders 90 m apart, stuck at 0 and 5000 with 50 wren rows each, give 50 counted wrens at 2 least calls.
7. **Names that look the same can split a count.** `WREN` with a direction mark (U+200E) after it is a second species, and `Forêt` with a combining accent is a second site.

## 2027-01-07, of 349ce63
A second look, at what the review above left out. Two more bugs, both about speed, and the second is slight. No answer broke the rules for calls or birds, and nothing panicked. The code hasn't changed, so the findings above still stand.

### What was tried
- README.md's examples and the fakes, in a separate program that got the package by `stet add`. They work as written, and `stet release` passes.
- Files that were replaced, removed, emptied, added or turned into a link that leads out, during a load of a million detections.
- About 80 more odd folders: zeroed blocks, repeated rows, blank and spaced headings, numbers at their limits, odd `file` cells and links that loop.
- 400 simulated surveys of 100,000 detections, in lines and grids, with clocks that were poor, coarse, stuck or kept resetting. Leaving out the case above, no tally or census took over 0.4 s.
- Surveys built from a known answer, dense arrays, extreme settings, and detections that a caller builds.
- Still not tried: a real disk that ignores case.

### Bug 1: a census takes minutes if each detection has its own GPS fix
**Input.** A caller builds its own detections, as README.md allows, from a format that has a position in each row. One recorder hears one wren 200,000 times, and its fix wanders within 4 m, to the centimetre. `load` can't give such input. Save this as gps/main.stet, and build it with `stet build gps/main.stet -o tmp/gps`.

```stet
import chorus
import random

fn main() {
  var rng = random.new(1), heard = List<chorus.Detection>()
  for i in 0..200_000 {
    position = chorus.Position { x: F64(rng.below(400)) / 100.0, y: F64(rng.below(400)) / 100.0 }
    recorder = Frozen.of(chorus.Recorder { name: "a", site: "oak", position, clock_error_ms: 10 })
    heard.push(chorus.Detection { recorder, species: "WREN", time_ms: 6000 * i, confidence: 0.9 })
  }

  tally = chorus.tally(heard, chorus.Settings { hearing_range_m: 100, confidence_floor: 0.5 })
  usual = chorus.BirdSettings { territory_width_m: 100, song_gap_ms: 2000, least_calls: 2 }
  Console.print("{chorus.census(tally, usual).counts}")
}
```

**Right answer.** One wren, in a second or so. With a fixed position, the program takes 0.4 s. README.md gives 0.5 to 3.5 s for a million detections, "even if one bird sang every call". It warns that each position counts as a recorder only in the time for merging, which stays fast here.

**What it did.** It gave one wren after 117 s. For 25,000, 50,000 and 100,000 detections it took 4, 15 and 47 s, nearly all in the census. A million detections from 400 recorders, each with its own bird and an unrounded fix in each row, took 29 s to census, against 1 s with fixed positions.

### Bug 2: merging grows faster than README.md says, if many recorders hear each call
**Input.** A square grid, 60 m across, with clock errors of 20 ms and a hearing range of 100 m. Every recorder's file has the same 625 rows, `WREN,T,0.9` for T = 0, 4000, 8000 and so on.

**Right answer.** 625 calls. README.md says that "the time grows no faster than the calls times the recorders", so four times the recorders should take about four times as long.

**What it did.** The calls were right, but `tally` took 0.13 s for 100 recorders, 1.4 s for 400 and 20 s for 1,600. Few surveys are that dense, so it may be enough to correct the sentence.

### For the owner to decide
Each of these was seen, and gives no error or warning. They follow the written rules, or are in a gap that README.md names. The ones that could hurt most are first.

1. **A zeroed block in a file with an extra column loses rows.** A damaged card can leave one. With the file below, 1,918 of 2,000 detections load, since the zeros are taken for part of one `clip` cell. In a similar file, 9 of 23 blocks went unnoticed that way. With no extra column, all 23 were refused. NOTES.md's rule 7 says that a file which can't be used is never a lower count. Should a file with a NUL byte be refused?

   ```sh
   { echo species,time_ms,confidence,clip
     seq -f WREN,%.0f,0.9,clips/SMM0412_20270501_040000.wav 0 4000 7996000; } > a.csv
   dd if=/dev/zero of=a.csv bs=4096 seek=1 count=1 conv=notrunc
   ```
2. **One stray detection can make one bird count as two.** a, b and c stand at 0, 60 and 120 m. With the demo's settings, a wren that b hears at 10 and 30 s, and c at 20 and 40 s, is one bird. Add `WREN,0,0.5` to a.csv, and there are two counted wrens and no doubtful one. The same row at 50 s is just a doubtful bird. README.md says that the least calls "keeps stray false detections out of the counts". Two strays at one recorder, three hours apart, are also a counted bird.
3. **Rows that are in a file twice double the birds, and not just the calls.** Wrens at 1000 and 9000 are one bird. Append those two rows again, as a second export might, and there are two counted birds. A copy of a's file under the name of a distant b also gives each site a bird.
4. **A clock error of 0 splits calls, since times are rounded to the millisecond.** Sound takes 174.9 ms to cross 60 m, so detections at 1000 and 1175 are two calls. In a 60 m square with perfect clocks, 10,000 songs from random places gave 10,987 calls. With an error of 1, they gave 10,000. Should README.md tell those with GPS clocks to write 1?
5. **One song can be a counted bird.** The fake surveys/line has one cuckoo's song, which becomes two calls. With the 500 m width that README.md gives a cuckoo, and 2 least calls, it's counted and not doubtful.
6. **A folder that's replaced during a load gives a mix of two surveys.** One of 1,000,000 detections was renamed away after 0.2 s, and one of 800,000 put in its place. The load returned 901,000.
7. **A `recorder` column in a detection file is ignored.** If a.csv is an export with rows for both a and b, and b.csv has just the header, a gets them all. A wren that both heard is then two calls.
