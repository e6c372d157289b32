# podcount

Counts podcast downloads from the request logs of two download hosts. An episode counts only when
enough of its audio reached one listener.
