// Laws about a whole series of scans. This file and its parts are only here for their proofs.
part laws/replay, laws/baseline, laws/night, laws/parking, laws/traffic, laws/outages, laws/faults
part laws/sinking, laws/breaks, laws/changes, laws/arrivals

import ./driver/bridge { Crossing }
import ./driver/limits { Limits, Ppb }
import ./driver/space { Space, status_of }
import ./driver/tracker { Tracker }
import ./layout { Layout }
import ./loopdetector { Detector }
import ./settings { Ppm, Settings, Wait }
import ./status { Status }
