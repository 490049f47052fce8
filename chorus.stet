// Counts the birds in a survey by a grid of sound recorders, so that a call which several
// recorders heard is counted once. `load` reads a survey, `tally` counts its calls, and `census`
// estimates how many birds made them.

pub module

// Numbers from a survey's files can be of any size, so each sum and index has to be proved safe.
must only panic explicitly

import csv
import grants
import io

// What a survey is made of.
part geometry, detections

// From a folder to detections.
part loading, ownership, rows, errors

// From detections to calls.
part matching, merging, counting

// From calls to birds.
part rivalry, grouping, census

// How a call's bird is found without trying every call so far.
part flock, territory, searching, runs

part proofs/distance, proofs/merging, proofs/grouping
