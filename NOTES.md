# Notes

## Rules that must always hold
1. No detection is lost or used twice. One below the confidence floor is set aside, and any other is in exactly one merged detection.
2. Two birds aren't passed off as one call. A merged detection has one species, and at most one detection from each recorder. Every two of its detections come from recorders within hearing range, and their times differ by no more than the sound's travel time plus the clock tolerance.
3. One call isn't counted twice. No two merged detections are left apart if rule 2 would let them be one.
4. Every call belongs to exactly one bird, counted or doubtful.
5. A bird has one species, and no two of its calls are rivals, as README.md defines them.
6. One bird isn't counted twice. Two birds of one species are left apart only if a call of one is a rival of a call of the other.
7. Each call counts once, under its species, at one site that heard it. Each counted bird counts once, at a site that has one of its calls.
8. A survey is loaded whole or not at all. A row is one line, and no row of a recorder's file is lost. A file or a row that can't be used is an error, and never a lower count.
9. Each recorder has one file, which is the one that recorders.csv gives it, or else the one that's named after it. No file counts for two recorders, by path or by link. What the file is called makes no difference to the calls and birds.
10. Only files inside the given survey folder are read, and nothing is written.
11. No name in a survey, a tally or a census has one of the invisible characters that README.md lists.

## Other rules

### Calls and birds
- A clock error is a bound, and no time is ever shifted. So a known offset has to be taken out of the files first.
- The distance between two recorders is rounded to the nearest millimetre, so that a grid whose spacing equals the hearing range is in range wherever its origin is.
- If a call's most confident detections tie, its site is that of the earlier one, and then of the recorder whose name sorts first.
- Calls with the same time and species are listed oldest first, and a call's detections are in the order in which they were taken.
- If a caller gives two recorders one name, and the order in README.md leaves two of their detections tied, those are taken by time, site and position. The recorders are one clock for the song gap, and one name among a bird's posts, but the territory width is still measured from where each of them stands.

### Loading
- Paths are put in order by their bytes, as whole texts, so card1.csv comes before card1/a.csv, and card10 before card2.
- A file that's given to one recorder is never taken for another's, even if it's named after that one.
- recorders.csv may be a symbolic link that stays inside the survey, since it isn't a detection file.
- An empty file is refused, since it may be a copy that failed.
- A name is blank if it has only ordinary spaces, U+200C and U+200D. One that has only an invisible character, such as a no-break space, is refused for having that.
- A CR by itself counts as a line break in a cell, but only an LF starts a new line in an error's line number.
- A quote that no later quote in the file could close is reported as not closed, and not as running past the end of its line.
- A zero byte is reported ahead of anything else that's wrong in its file. So a file that was saved as UTF-16 is said to be perhaps damaged.
- If several things are wrong with a survey, the first of these is reported:
  1. A problem in recorders.csv, including a badly formed path or one that's given twice.
  2. A given file that isn't there, or a second path to one file. A missing file comes ahead of an unused one, since one misspelled path causes both.
  3. Any other problem with a file or its rows, taking the files in order of path.
  4. A recorder that's left with no file.
