# Dawn Chorus Tally
A Stet package that counts the birds in a survey by a grid of sound recorders, so that a call which several recorders heard is counted once. It can then estimate how many birds made those calls.

## Using it
Add the package to your program with `stet add PATH_TO_THIS_FOLDER birds/chorus`, and put `may use files.read` under its entry in package.stet. That lets it read only the folders that you hand it. If your program has a `limits` block there, that has to allow the folder too, as in `may read survey`.

```stet
import birds/chorus
import grants

fn main() {
  survey = chorus.load(grants.readable("survey"))
  settings = chorus.Settings { hearing_range_m: 100, confidence_floor: 0.5 }
  tally = chorus.tally(survey.detections, settings)
  for (site, species), calls in tally.counts { Console.print("{site}: {calls} {species}") }
}
```

With a copy of demo/survey as the folder, that prints:

    Oak Wood: 2 ROBIN
    Oak Wood: 1 WREN
    Streamside: 1 BLACKBIRD
    Streamside: 1 WREN

demo/main.stet also prints each call and each bird. Build it with `stet build demo/main.stet -o tmp/demo`, and run `tmp/demo demo/survey`.

| Setting | Meaning |
|-|-|
| `hearing_range_m` | The greatest distance between two recorders that can hear the same bird. That can be twice as far as a song carries. |
| `confidence_floor` | From 0 to 1. A detection below it is set aside, and one exactly at it is kept. |
| `speed_of_sound` | In whole metres per second. It's 343 unless you say otherwise. |

| In a tally | What it holds |
|-|-|
| `merged` | The calls, in order of time. Each has `species()`, `time_ms()`, `site()`, the names of its `recorders()`, and its `detections`. |
| `counts`, `count(site, species)` | The number of calls for each site and species. These are calls and not birds, so a wren that sings twice counts twice. `census` counts the birds. |
| `set_aside` | The detections below the floor. |

`tally` reads no files, so you can filter the detections first, or build your own from another format. It tells recorders apart by name.

## Counting birds
`census` groups a tally's calls into birds. Give it the usual settings, and then those of any species that has its own. Add this to the `main` above:

```stet
  usual = chorus.BirdSettings { territory_width_m: 100, song_gap_ms: 2000, least_calls: 2 }
  cuckoo = chorus.BirdSettings { ..usual, territory_width_m: 500 }
  census = chorus.census(tally, usual, Map.of_pairs([("CUCKOO", cuckoo)]))
  for (site, species), birds in census.counts { Console.print("{site}: {birds} {species}") }
```

The five calls turn out to be two counted birds, and a blackbird that's doubtful because it called only once:

    Oak Wood: 1 ROBIN
    Oak Wood: 1 WREN

**This is an estimate.** Neighbours that never sing together may be taken for one bird, and a wanderer for two. A bird's calls needn't all be its own.

| Setting | Meaning |
|-|-|
| `territory_width_m` | The greatest distance between two posts of one bird. A call's *post* is the recorder that gives the call its site. |
| `song_gap_ms` | The least time between two songs of one bird, in whole milliseconds. |
| `least_calls` | How many calls a bird needs to be counted. One with fewer is doubtful, which keeps stray false detections out of the counts. |

| In a census | What it holds |
|-|-|
| `counted`, `doubtful` | The birds, oldest first. Each has `species()`, its `calls` in the tally's order, the names of its `posts()`, and `site()`. That's the site with the most of its calls, and a tie goes to the name that sorts first. |
| `counts`, `count(site, species)` | The number of counted birds for each site and species. |

Settings for a species that wasn't heard do nothing, so check how you've spelled its code.

## A survey folder
recorders.csv lists the recorders. Positions are in metres on a flat map, and a clock error of 15 means that the clock is within 15 ms of the truth, either way.

    recorder,site,x_m,y_m,clock_error_ms,file
    r1,Oak Wood,0,0,15,
    r2,Oak Wood,60,0,15,card1/SMM0412.csv

Each recorder has one file of detections. The column `file` is optional, and says where that is:
- It's a path from the survey folder, with `/` between folders, and needn't end in .csv. Spell it as the disk does. No part of it can be empty, `.` or `..`.
- If the cell is empty, or there's no such column, the file is named after the recorder, such as r1.csv. That recorder can't then be called `recorders` or start with a dot.
- Two recorders can't share a file, by any two paths that lead to it, such as hard links. But a copy of a file is a file of its own, so its rows would count again.
- The file can't itself be a symbolic link, wherever that leads, so give its real path. The path may pass through a linked folder that stays inside the survey.

A survey's detections are in order of their file's path, and then of line. Calls and birds give the recorder's name, and never the file's.

Times are whole milliseconds from any moment that all the recorders share, and confidences are from 0 to 1. If a recorder heard nothing, its file has just the header.

    species,time_ms,confidence
    ROBIN,12040,0.94
    WREN,15310,0.71

A row is one line. A file is refused if any cell holds a line break, even in a heading or an extra column, since two ditto marks (`"`) would otherwise make one cell of the rows between them. So a note of two lines is refused too.

A file is also refused if it has a zero byte anywhere, as a damaged card can leave. Other damage may go unnoticed.

Files are UTF-8. Rows and columns can be in any order, but no heading may be repeated. Extra columns are ignored, as are spaces and tabs around a cell and a byte order mark that starts a file. A file needn't end with a line break, so a copy that was cut short may go unnoticed: its last rows may be missing, or 0.94 may be read as 0.9. Names and species codes are compared exactly, so `Wren` isn't `WREN`. Subfolders aren't searched, so only the files that `file` gives are read from them. At the top of the folder, anything else whose name starts with a dot or doesn't end in .csv (in either case) is left alone, and the rest is taken for the file of the recorder that it's named after. So a subfolder named old.csv is refused, unless a given file is in it.

A species, site or recorder name is refused if it has an invisible character anywhere in it, even in a row that's below the floor. Those are:
- the control characters, U+0000 to U+001F and U+007F to U+009F
- the spaces and separators other than the ordinary space, which are U+00A0, U+1680, U+2000 to U+200A, U+2028, U+2029, U+202F, U+205F and U+3000
- U+00AD, U+200B, U+2060 and U+FEFF

Any other character is accepted, so letters that merely look alike, such as a Latin and a Cyrillic E, are still different.

`load` fails with a `SurveyError` that names the file if a row is bad, a recorder is listed twice, two recorders share a file, or a .csv file at the top of the folder is one that no recorder uses. If a recorder's file isn't there or is a symbolic link, or its path is badly formed, the error gives the recorder and the path. It fails with an `io.Error` if a file can't be read, or if recorders.csv or a folder in a path is a link that leads out of the survey.

## How detections are merged
Two detections *match* if they're of one species, they come from different recorders within hearing range of each other, and

    difference in time <= distance / speed of sound + one clock's error + the other's

Detections are taken in order of the latest that they could have happened, which is time plus clock error. Each joins the oldest call whose detections it all matches, or else starts a new one, and the oldest is the one that was started first. So recorders that are out of range of each other never share a call, even if one between them heard it too. A call counts at one site, which is that of its most confident detection. NOTES.md lists the choices that were made where the spec is silent.

No grouping is always right. This one needn't give the fewest calls, and a poor clock's detection may join a call that it didn't hear.

A million detections from 400 recorders take about 2 s and 260 MB to load, tally and print. Poor clocks make that a few times slower, but a recorder is never tried twice against one call, so the time grows no faster than the calls times the recorders. If your own detections give one name several positions or clock errors, each counts as a recorder in that. So a poor or stuck clock with a GPS fix in each detection is slow to merge.

## How calls are grouped into birds
Two calls of one species are *rivals* if either of these is so:
- Their posts are further apart than the territory width, to the nearest millimetre.
- Some recorder has a detection in each, and those two times differ by less than the song gap. It needn't be either call's post. Both times come from one clock, so its error plays no part.

Calls are taken in the tally's order. Each joins the oldest bird of its species in which it has no rival, or else starts a new one, and the oldest is the one that was started first. Detections that were set aside play no part.

If a clock is stuck, the calls of a species that it heard then are all rivals, unless the song gap is 0. So each goes to a different bird. Leave that recorder's detections out before you tally, since it can also split the birds that its neighbours heard.

With a million detections from 400 recorders, a census takes 0.5 to 4 s, and its time grows about in step with the survey. That's so even if one bird sang every call, several clocks are stuck, or your own detections each have a GPS fix that wanders by a few metres. These kinds of input are still slow:
- **A recorder hears thousands of calls in each song gap, at different times.** It may if the gap is hours long, or if a stuck clock's times scatter over more than the gap. With two clocks that scatter over 20 s, 100,000 detections take 2 s, and 400,000 take 18 s.
- **There are very many birds of one species, and many posts.** Each post goes through the birds once, and again for each mixture of stuck clocks that joins its calls. A stuck clock makes a bird of each row, so a million detections with ten of those take 20 s among 2,500 recorders. A recorder whose position changes counts as a post for each square metre that it's been in, so they take nearly a minute among 400 with GPS. For the same reason, it's slow to carry a recorder past thousands of birds.
- **A clock is stuck, and its birds are about the territory width from a recorder with GPS.** Each call may then go through all of those birds, so the time can grow with the square of the survey.
- **One bird's GPS fixes lie all around a circle whose diameter is almost exactly the territory width.** 200,000 of those take 5 s.

## Testing your program
A test in a .tests file that says `with chorus` gets a disk in memory with four surveys: surveys/pair, surveys/line, surveys/two_sites and surveys/two_wrens, in which two wrens share a post. chorus.fakes says what's in each, and has `write_fake_survey` for making your own.

```stet
test "the wren is counted once" with chorus {
  survey = chorus.load(grants.readable("surveys/pair"))
  expect chorus.tally(survey.detections, chorus.fake_settings).count("copse", "WREN") == 1
}
```

## What's proved
For any detections and settings given to `tally`:
- The detections below the floor are set aside, and each of the others is in exactly one merged detection. None is made up.
- Every two detections in a merged detection match, as defined above.
- A call's `recorders()` are exactly those of its detections, each once and in order of name. Its `species()` is that of all its detections, and its `time_ms()` is the earliest of their times.
- Each detection joins the oldest call whose detections it all matches. They're taken in order of the latest that they could have happened, then of recorder name, and then the most confident first.
- Two calls are left apart only if a detection of one doesn't match a detection of the other. That doesn't promise the fewest possible calls.
- Each count is the number of merged detections of that species at that site, and a call's site is that of its most confident detection, with ties broken as NOTES.md says.
- The counts add up to the number of merged detections, which is never more than the number of detections kept. Every species with a detection that was kept has a count.
- The calls are in order of time and then of species. The counts are in order of site and then of species, and none is 0.
- No site or species in the counts has an invisible character.
- The distance between two recorders is right to within a millimetre, up to 10,000 km. Recorders that are further apart than that are never taken to be near. `census` uses the same distance.

For any tally and settings given to `census`:
- Each call belongs to exactly one bird, counted or doubtful. None is made up.
- A bird's calls are all of its `species()`, and no two of them are rivals, as defined above, by that species' settings.
- Two birds of one species are left apart only if a call of one is a rival of a call of the other. That doesn't promise the fewest possible birds.
- A bird is counted if it has at least its species' least calls, and is doubtful otherwise.
- A bird's `site()` is the one that has the most of its calls, and of those the first by name. Its `posts()` are exactly those of its calls, each once and in order of name.
- Each count is the number of counted birds of that species at that site, and the counts add up to the number of counted birds. They're in order of site and then of species, none is 0, and no name in them has an invisible character.
- There are never more birds than calls, and each species that called has a bird, counted or doubtful.

For any folder given to `load`:
- It does nothing to files but list them, look them up and read them, through the folder handle that it's given.
- If it returns a survey, it has read exactly one file for each recorder in recorders.csv. That's the one in its `file` cell, or else the one that's named after it. No path is read for two recorders.
- No .csv file at the top of the folder was passed over, unless its name starts with a dot.
- The survey has each row of those files and of recorders.csv once, unchanged, and nothing else. Each detection has the recorder whose file it came from, and they're in order of path and then of line.

Those proofs about `load` have limits:
- They start from the rows that Stet's CSV library finds. That each line is a row is only tested.
- They don't cover unused files in subfolders. If a recorder is left out of recorders.csv and its file is in a subfolder, the survey loads without it.
- They're about paths, and two paths can lead to one file. That such a survey is refused is only tested.
- They don't say that a good survey is accepted, or that the handle stays inside its folder. Both are only tested.

## What's only tested
- Turning a file's text into rows. Generated surveys are accepted and load back as they were written, and bad rows are refused. A file is refused, or has a row for each line that it still has. That's tried on files with generated notes, ditto marks and stretches of zeros. Other damage is tried only on files with no quotes or extra columns.
- That the characters which count as invisible are just those listed above. Every character is tried.
- That a recorder's detections give the same calls and birds, whatever its file is called. That's tried in generated surveys, and with a million detections on a real disk.
- That a link can't lead out of the folder. Stet's runtime sees to that, and it's tried on a real disk.
- That one file isn't read twice through a symbolic link, a linked folder, a hard link or a disk that ignores case. `load` checks for that in every survey, but may miss a file that's replaced while it runs.
- Which error `load` gives.
- That a distance, and so a match, is the same both ways round.
- That a distance of whole millimetres comes out exact.
- That poor clocks add no more than 1% to the count in a simulated grid. In other surveys they can add more.
- That merging stays fast when clocks are poor or stuck.
- That a census takes the calls in the tally's order and gives each to the oldest bird that it can, and the order of its birds and of their calls. It's compared with a plain version, in generated surveys.
- That a census stays fast when one bird sang every call, up to eight clocks are stuck or GPS fixes wander, and that it finds the true number in a simulated wood whose territories are far apart.
- That the order of the input makes no difference, and how a tie is broken between two recorders that share a name.

## What's checked as it runs
Names can't be blank or have an invisible character, positions have to be finite and confidences have to be from 0 to 1. Clock errors and the hearing range can't be negative, and the speed of sound has to be above 0. The territory width and the song gap can't be negative, the least calls has to be 1 or more, and a species that has its own settings is named by the same rules as any other. `load` fails on a file that breaks one of those rules, and your own code panics if it builds such a value.
