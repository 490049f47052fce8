# Notes

## Open questions about the spec
1. **Is a recorder's "known clock error" a bound or an offset?** It's taken as a bound: 20 means that the clock is within 20 ms of the truth, either way. The "clock tolerance" of two recorders is the sum of their bounds. A negative error is refused, and no time is ever shifted, so a known offset has to be taken out of the files first.
2. **What is a site, and where does a call count if two sites hear it?** Each recorder names its site. A call counts once, at the site of its most confident detection, so that sites can be added up. A tie goes to the earlier detection, and then to the recorder whose name sorts first.
4. **Is a confidence exactly at the floor kept?** The spec only speaks of above and below. It's kept.
5. **What is the hearing range?** The spec gives no figure, so the caller has to. It's the greatest distance between two recorders that can hear the same bird.
6. **What do the files look like?** The spec gives no format, so README.md defines one in CSV. Each recorder has exactly one file, directly in the survey folder, and subfolders aren't searched.
7. **Should a file have to end with a line break?** It needn't, since many programs write none. So a copy that's cut off in a row's last cell isn't noticed, and a confidence of 0.94 can be read as 0.9, or as 0 and set aside. Requiring one would catch that, though not a cut between two rows.

## Rules that must always hold
1. No detection is lost or used twice. One below the confidence floor is set aside, and any other is in exactly one merged detection.
2. Two birds aren't passed off as one. A merged detection has one species, and at most one detection from each recorder.
3. Every two detections in a merged detection come from recorders within hearing range, and their times differ by no more than the sound's travel time plus the clock tolerance.
4. One call isn't counted twice. No two merged detections are left apart if rules 2 and 3 would let them be one.
5. Each merged detection counts once, under its species, at one site that heard it.
6. Only files inside the given survey folder are read, and nothing is written.
7. A survey is loaded whole or not at all. A file or a row that can't be used is an error, and never a lower count.
8. No name in a survey or a tally has one of the invisible characters that README.md lists.

## Other rules
- The distance between two recorders is rounded to the nearest millimetre, so that a grid whose spacing equals the hearing range is in range wherever its origin is.
- If two detections could have happened equally late, the one whose recorder's name sorts first is taken first. Of one recorder's rows at one time, the most confident is. So that's the one that joins a call which has room for only one, and it can decide the call's site. If a caller gives two recorders one name, a tie that's left goes by time, site and position.
- Calls with the same time and species are listed oldest first, and a call's detections are in the order in which they were taken.
- Two identical rows in one file are two calls.
- A name is blank if it has only ordinary spaces, U+200C and U+200D. One that has only an invisible character, such as a no-break space, is refused for having that.
- A file of zero bytes is refused, since it may be a copy that failed.
