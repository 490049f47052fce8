# Reviews

## 2027-01-07, of 2a46803
One bug, which is about speed. No answer broke the rules for calls or birds, and nothing panicked.

### What was tried
- 2,500 random surveys, through a program that imports the package. They had many ties, stuck and poor clocks, varied settings, and files that were swapped, hidden or in card folders. Every call, bird and count agreed with a separate model written from README.md and NOTES.md.
- About 100 odd folders on a real disk: links of each kind, a pipe, odd and non-UTF-8 file names, one survey inside another, files cut short, stray quotes, repeated headings, and numbers as spreadsheets write them.
- Surveys of up to a million detections, from 4 to 10,000 recorders, with good, poor, coarse and stuck clocks, and a range of settings.
- Not tried: a real disk that ignores case, or a file that's replaced during a load.

### Bug: two stuck clocks with a large clock error make a census take minutes
**Input.** Five recorders stand in a line. The clocks of a and b are stuck, and since they're known to be bad, they're given an error of a day. Three wrens each sing every 3 s for 12 hours, which is 100,800 detections.

```sh
mkdir stuck && cd stuck
printf '%s\n' recorder,site,x_m,y_m,clock_error_ms w,wood,0,0,20 m,wood,90,0,20 \
  e,wood,180,0,20 a,wood,60,0,86400000 b,wood,120,0,86400000 > recorders.csv
for r in w m e a b; do echo species,time_ms,confidence > $r.csv; done
seq -f WREN,%.0f,0.9 0 3000 43199999 >> w.csv
seq -f WREN,%.0f,0.9 1000 3000 43199999 >> m.csv
seq -f WREN,%.0f,0.9 2000 3000 43199999 >> e.csv
yes WREN,0,0.6 | head -n 28800 | tee -a a.csv >> b.csv
```

Run the demo on that folder. Its hearing range and territory width are 100 m, and its song gap is 2 s.

**Right answer.** 43,200 doubtful birds, in a second or so. README.md gives 0.5 to 3.5 s for ten times as many detections, even if a clock is stuck. Its one exception is thousands of calls in a song gap *at different times*, and each stuck clock here gives one time. With only a stuck, or with both stuck and an error of 20 ms, a census of 140,000 detections takes 0.05 s.

**What it did.** The demo took 237 s. Loading and tallying take under 0.1 s, and the census alone grows with the square of the survey:

| Hours of song | Detections | Census |
|-|-|-|
| 3 | 25,200 | 7 s |
| 6 | 50,400 | 29 s |
| 12 | 100,800 | 183 s |

The songs needn't be regular. At random times, 23,000 detections took 1.3 s, and 47,000 took 5.2 s. In a full grid of 400 recorders, two such clocks side by side caused no delay, so it depends on the layout.

### For the owner to decide
Each of these was seen, and gives no error or warning. They aren't counted as bugs, since they're documented or could be meant. The ones that could hurt most are first.

1. **A recorder that's missing from recorders.csv is no longer noticed, if its file is in a card folder.** With c1/d.csv and c2/d.csv on disk, and the list cut off after the row for c1, the survey loads with half its detections. Cut off after its header, it loads as empty. At the top of the folder, the unused file would be refused. A second file on a card is left out too. Should unused cards and files be reported?
2. **Ditto marks in an extra column swallow rows.** Under the header `species,time_ms,confidence,note`, the rows `WREN,5000,0.9,"` and `ROBIN,9000,0.9,"` load as one wren and no robin, since CSV reads the two marks as one quoted cell. In recorders.csv, with card folders, a whole recorder is lost that way. NOTES.md's rule 7 says that a row which can't be used is never a lower count. Should a cell that spans lines be refused?
3. **A symbolic link counts one file twice.** a is given c/d.csv, which has one wren, and b, 600 m away, is given latest.csv, a link to it. Each site gets a wren. A hard link from b.csv to a.csv is also read twice if every `file` cell is empty, though it's refused once any cell is filled in.
4. **A column headed `File` is ignored.** If it swaps a.csv and b.csv, as in the ticket's case 3, the survey loads unswapped, and the wren counts for oak and not ash.
5. **A file that's cut off in its last cell loads.** A last row of `WREN,1000,0.` is set aside as having a confidence of 0. In recorders.csv, a clock error that's cut to `2` narrows the window, and can split a call.
6. **Stuck clocks can make counted birds.** Two recorders 90 m apart, stuck at 0 and 5000 with 50 wren rows each, give 50 counted wrens at 2 least calls.
7. **Names that look the same can split a count.** `WREN` with a direction mark (U+200E) after it is a second species, and `Forêt` with a combining accent is a second site.
