// Counts the birds in a survey by a grid of sound recorders, so that a call which several
// recorders heard is counted once. `load` reads a survey, `tally` counts its calls, and `census`
// estimates how many birds made them.

pub module

// Numbers from a survey's files can be of any size, so each sum and index has to be proved safe.
must only panic explicitly

import csv
import grants
import io

part geometry, detections, matching, merging, counting
part loading, ownership, rows, errors
part rivalry, grouping, flock, territory, runs, searching, census
part proofs/distance, proofs/merging, proofs/grouping
