# Dawn Chorus Tally
This Stet package counts the birds in a survey by a grid of sound recorders. Neighbouring recorders hear the same bird, so adding up their files would count it several times. The package works in three steps:

1. `load` reads each recorder's *detections* from a survey folder.
2. `tally` merges the detections of one song into one *call*, and counts the calls for each site and species.
3. `census` estimates which *birds* made those calls, and counts them too.

The example and the two sections after it are enough to start with. [What's proved](#whats-proved) and [the fine print](#the-fine-print) come later.

## An example
With this package in a folder named chorus, run these commands beside it. They create a program, add the package to it and copy a small survey.

```sh
stet new birdcount tool empty
cd birdcount
stet add ../chorus birds/chorus
cp -R ../chorus/demo/survey survey
```

Add the two lines that are marked below to package.stet, and keep the hash that `stet add` wrote. The first lets your program read the survey, and the second lets the package read the folders that you hand it, and no others.

```
limits src/main.stet
  may run nothing
  may read survey  // Add this.

package birds/chorus sha384:…
  may use files.read  // Add this.
```

Then put this in src/main.stet:

```stet
import birds/chorus
import grants

fn main() {
  survey = chorus.load(grants.readable("survey"))

  settings = chorus.Settings { hearing_range_m: 100, confidence_floor: 0.5 }
  tally = chorus.tally(survey.detections, settings)
  Console.print("Calls")
  for (site, species), calls in tally.counts { Console.print("  {site}: {calls} {species}") }

  // A cuckoo roams further than most birds, so it has settings of its own.
  usual = chorus.BirdSettings { territory_width_m: 100, song_gap_ms: 2000, least_calls: 2 }
  cuckoo = chorus.BirdSettings { ..usual, territory_width_m: 500 }
  census = chorus.census(tally, usual, Map.of_pairs([("CUCKOO", cuckoo)]))
  Console.print("Birds")
  for (site, species), birds in census.counts { Console.print("  {site}: {birds} {species}") }
}
```

`stet run` prints:

```text
Calls
  Oak Wood: 2 ROBIN
  Oak Wood: 1 WREN
  Streamside: 1 BLACKBIRD
  Streamside: 1 WREN
Birds
  Oak Wood: 1 ROBIN
  Oak Wood: 1 WREN
```

The survey's 14 detections are five calls, by two counted birds and a blackbird that's *doubtful* because it called only once. demo/main.stet is a longer example, which prints each call and each bird. In this package's folder, run it with `stet run demo/main.stet -- demo/survey`.

## Your own survey
A survey folder has a file named recorders.csv, which lists the recorders. Positions are in metres on a flat map.

    recorder,site,x_m,y_m,clock_error_ms,file
    r1,Oak Wood,0,0,15,
    r2,Oak Wood,60,0,15,card1/SMM0412.csv

A clock error of 15 means that the clock is within 15 ms of the truth, either way. **Give a GPS clock an error of 1, and not 0.** Times are rounded to the millisecond, so an error of 0 can split one call in two.

Each recorder has one file of detections. The optional column `file` gives its path from the survey folder. If the cell is empty, or there's no such column, the file is named after the recorder, such as r1.csv.

    species,time_ms,confidence
    ROBIN,12040,0.94
    WREN,15310,0.71

Times are whole milliseconds from any moment that all the recorders share, and confidences are from 0 to 1. If a recorder heard nothing, its file has just the header.

`load` refuses the whole survey if it can't use a file or a row, and its error names the file. But it doesn't notice these mistakes:
- **Rows that are in a file twice double the birds,** as well as the calls. A second export that's appended to the first can cause that. A copy of a file that's given to another recorder counts again too.
- **A column that it doesn't know is ignored.** If a detection file has a column `recorder`, all of its rows still go to the file's own recorder. A column `File` in recorders.csv isn't `file`, so it gives no recorder a file.
- **A file that was cut short may still load.** Its last rows may be missing, or 0.94 may be read as 0.9.
- **Names and species codes are compared exactly,** so `Wren` isn't `WREN`.

## Settings and results
### Counting calls

| Setting | Meaning |
|-|-|
| `hearing_range_m` | This is the greatest distance between two recorders that can hear the same bird. It can be twice as far as a song carries. |
| `confidence_floor` | A detection below this is set aside, and one exactly at it is kept. |
| `speed_of_sound` | This is in whole metres per second, and is 343 unless you say otherwise. |

A tally's `merged` lists the calls in order of time. Each has `species()`, `time_ms()`, `site()`, the names of its `recorders()`, and its `detections`. A call counts at the site of its most confident detection, whose recorder is called its *post*.

`counts` and `count(site, species)` give the number of calls, so a wren that sings twice counts twice. `set_aside` lists the detections below the floor.

`tally` reads no files, so you can filter the detections first, or build your own from another format. It tells recorders apart by name.

### Counting birds

| Setting | Meaning |
|-|-|
| `territory_width_m` | This is the greatest distance between two posts of one bird. |
| `song_gap_ms` | This is the least time between two songs of one bird, in whole milliseconds. |
| `least_calls` | A bird needs this many calls to be counted. One with fewer is doubtful. |

Give `census` the usual settings, and then those of any species that has its own. Settings for a species that wasn't heard do nothing, so check how you've spelled its code.

A census lists its `counted` and its `doubtful` birds, oldest first. Each has `species()`, its `calls` in the tally's order, the names of its `posts()`, and `site()`. `counts` and `count(site, species)` give the number of counted birds.

**A census is an estimate,** and a bird's calls needn't all be its own.
- Neighbours that never sing together may be taken for one bird, and a wanderer for two.
- The least calls makes a stray false detection doubtful only if it stays alone. A stray can instead take some of a real bird's calls, and so make two counted birds of one.
- One song can be a counted bird. Recorders that are out of range of each other hear it as two calls, and a wide territory can then hold both.
- If a clock is stuck, each call of a species that it heard then goes to a different bird, unless the song gap is 0. That can also split the birds that its neighbours heard, so leave its detections out before you tally.

## Testing your program
A test in a .tests file that says `with chorus` gets a disk in memory with four surveys: surveys/pair, surveys/line, surveys/two_sites and surveys/two_wrens. chorus.fakes says what's in each, and has `write_fake_survey` for making your own.

```stet
test "the wren is counted once" with chorus {
  survey = chorus.load(grants.readable("surveys/pair"))
  expect chorus.tally(survey.detections, chorus.fake_settings).count("copse", "WREN") == 1
}
```

## What's proved
The fine print defines when two detections [*match*](#how-detections-are-merged), and when two calls are [*rivals*](#how-calls-are-grouped-into-birds).

These are proved for any detections and settings given to `tally`:
- The detections below the floor are set aside, and each of the others is in exactly one call. None is made up.
- Every two detections in a call match, and two calls are left apart only if a detection of one doesn't match a detection of the other.
- Detections are taken in the order that the fine print gives, and each joins the oldest call whose detections it all matches.
- A call's `recorders()` are exactly those of its detections, each once and in order of name. Its `species()` is that of all of them, and its `time_ms()` is the earliest of their times. Its `site()` is that of the most confident, with ties broken as NOTES.md says.
- The calls are in order of time and then of species. There are never more calls than detections kept, and every species with a detection that was kept has a count.
- The distance between two recorders is right to within a millimetre, up to 10,000 km. Recorders that are further apart are never taken to be near. `census` uses the same distance.

These are proved for any tally and settings given to `census`:
- Each call belongs to exactly one bird, counted or doubtful. None is made up.
- A bird's calls are all of its `species()`, and no two of them are rivals, by that species' settings. Two birds of one species are left apart only if a call of one is a rival of a call of the other.
- A bird is counted if it has at least its species' least calls, and is doubtful otherwise.
- A bird's `site()` is the one that has the most of its calls, and of those the first by name. Its `posts()` are exactly those of its calls, each once and in order of name.
- There are never more birds than calls, and each species that called has a bird, counted or doubtful.

In both, each count is the number of calls or counted birds of that species at that site, and the counts add up to the number of those. They're in order of site and then of species, none is 0, and no name in them has an invisible character. Neither step promises the fewest possible calls or birds.

These are proved for any folder given to `load`:
- It does nothing to files but list them, look them up and read them, through the folder handle that it's given.
- If it returns a survey, it has read exactly one file for each recorder. That's the one in its `file` cell, or else the one that's named after it. No path is read for two recorders.
- No .csv file at the top of the folder was passed over, unless its name starts with a dot.
- The survey has each row that Stet's CSV library found in those files and in recorders.csv once, unchanged, and nothing else. Each detection has the recorder whose file it came from, and they're in order of path and then of line.

## What's only tested
These are tested of `load`:
- A good survey is accepted and loads back as it was written. A bad one is refused, with the right error.
- A file is refused, or has a row for each line that it still has. That's tried with generated notes, ditto marks and stretches of zeros. Other damage is tried only on files with no quotes or extra columns.
- The characters that count as invisible are just those that the fine print lists. Every character is tried.
- A link can't lead out of the folder. Stet's runtime sees to that, and it's tried on a real disk.
- One file isn't read twice through a symbolic link, a linked folder, a hard link or a disk that ignores case. `load` checks for that in every survey, but may miss a file that's replaced while it runs.
- A recorder's detections give the same calls and birds, whatever its file is called. That's also tried with a million detections on a real disk.

These are tested of `tally` and `census`:
- A distance, and so a match, is the same both ways round, and one of whole millimetres comes out exact.
- The order of the input makes no difference, even to a tie between two recorders that share a name.
- A census takes the calls in the tally's order, gives each to the oldest bird that it can, and lists the birds and their calls in order. It's compared with a plain version, in generated surveys.
- Poor clocks add no more than 1% to the calls in a simulated grid, though in other surveys they can add more. A census finds the true number of birds in a simulated wood whose territories are far apart.
- Merging stays fast when clocks are poor or stuck. A census stays fast when one bird sang every call, up to eight clocks are stuck or GPS fixes wander.

## The fine print
NOTES.md has the few rules that aren't here, such as how the last ties are broken.

### How detections are merged
Two detections *match* if they're of one species, they come from different recorders within hearing range of each other, and

    difference in time <= distance / speed of sound + one clock's error + the other's

Detections are taken in order of the latest that they could have happened, which is time plus clock error. A tie goes by recorder name, and then to the most confident. Each joins the oldest call whose detections it all matches, or else starts a new one, and the oldest is the one that was started first. So recorders that are out of range of each other never share a call, even if one between them heard it too. No grouping is always right, and a poor clock's detection may join a call that it didn't hear.

### How calls are grouped into birds
Two calls of one species are *rivals* if either of these is so:
- Their posts are further apart than the territory width, to the nearest millimetre.
- Some recorder has a detection in each, and those two times differ by less than the song gap. It needn't be either call's post. Both times come from one clock, so its error plays no part.

Calls are taken in the tally's order. Each joins the oldest bird of its species in which it has no rival, or else starts a new one. Here too, the oldest is the one that was started first. Detections that were set aside play no part.

### Which files are read
- A path in the column `file` has `/` between folders, and needn't end in .csv. Spell it as the disk does. No part of it can be empty, `.` or `..`.
- A recorder that isn't given a file can't be called `recorders` or have a name that starts with a dot.
- Two recorders can't share a file, by any two paths that lead to it, such as hard links.
- A recorder's file can't be a symbolic link, wherever that leads, so give its real path. The path may pass through a linked folder that stays inside the survey.
- Subfolders aren't searched, so only the files that `file` gives are read from them. If a recorder is left out of recorders.csv and its file is in a subfolder, the survey loads without it.
- At the top of the folder, anything else whose name starts with a dot or doesn't end in .csv (in either case) is left alone. The rest is taken for the file of the recorder that it's named after. So a subfolder named old.csv is refused, unless a given file is in it.

Calls and birds give the recorder's name, and never the file's.

### What a file can hold
Files are UTF-8, and needn't end with a line break. Rows and columns can be in any order, but no heading may be repeated. Spaces and tabs around a cell are ignored, as is a byte order mark that starts a file.

A row is one line. A file is refused if any cell holds a line break, even in a heading or an extra column, since two ditto marks (`"`) would otherwise make one cell of the rows between them. So a note of two lines is refused too. A file is also refused if it has a zero byte anywhere, as a damaged card can leave. Other damage may go unnoticed.

A species, site or recorder name is refused if it has an invisible character, even in a row that's below the floor. Those are:
- the control characters, U+0000 to U+001F and U+007F to U+009F
- the spaces and separators other than the ordinary space, which are U+00A0, U+1680, U+2000 to U+200A, U+2028, U+2029, U+202F, U+205F and U+3000
- U+00AD, U+200B, U+2060 and U+FEFF

Any other character is accepted, so letters that merely look alike, such as a Latin and a Cyrillic E, are still different.

### Errors
`load` fails with a `SurveyError` if a row is bad, a recorder is listed twice, two recorders share a file, or no recorder uses a .csv file at the top of the folder. If a recorder's file isn't there or is a symbolic link, or its path is badly formed, the error gives the recorder and the path. It fails with an `io.Error` if a file can't be read, or if recorders.csv or a folder in a path is a link that leads out of the survey.

These limits are checked as the program runs. `load` fails on a file that breaks one, and your own code panics if it builds such a value.
- A name can't be blank or have an invisible character. That includes a species that has its own settings.
- Positions have to be finite, and confidences and the floor have to be from 0 to 1.
- Clock errors, the hearing range, the territory width and the song gap can't be negative.
- The speed of sound and the least calls have to be 1 or more.

### Speed
A million detections from 400 recorders take about 2 s and 260 MB to load, tally and print, and poor clocks make that a few times slower. Merging is slow on these kinds of input:
- **Hundreds of recorders hear each call.** A detection is compared with every one in the call that it joins, so the time can grow with the square of their number. 625 calls took 0.16, 1.4 and 17 s when 100, 400 and 1,600 recorders heard each.
- **A poor or stuck clock has a GPS fix in each of your own detections.** A recorder is never tried twice against one call, but each position or clock error that you give a name counts as another recorder.

A census of a million detections from 400 recorders takes 0.5 to 4 s, and its time grows about in step with the survey. That's so even if one bird sang every call, several clocks are stuck, or each detection has a GPS fix that wanders by a few metres. It's slow on these kinds of input:
- **A recorder hears thousands of calls in each song gap, at different times.** It may if the gap is hours long, or if a stuck clock's times scatter over more than the gap. With two clocks that scatter over 20 s, 100,000 detections take 2 s, and 400,000 take 18 s.
- **There are very many birds of one species, and many posts.** Each post goes through the birds once, and again for each mixture of stuck clocks that joins its calls. A stuck clock makes a bird of each row, so a million detections with ten of those take 20 s among 2,500 recorders. A recorder that moves counts as a post for each square metre that it's been in, so they take nearly a minute among 400 with GPS. For the same reason, it's slow to carry a recorder past thousands of birds.
- **A clock is stuck, and its birds are about the territory width from a recorder with GPS.** Each call may then go through all of those birds, so the time can grow with the square of the survey.
- **One bird's GPS fixes lie all around a circle whose diameter is almost exactly the territory width.** 200,000 of those take 5 s.
