// Counts the birds in a survey by a grid of sound recorders, so that a call which several
// recorders heard is counted once.

pub module

import csv
import grants
import io

part detections, matching, merging, counting, loading, proofs/merging
